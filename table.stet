// A table of symbols, which is trained or given, encodes and decodes titles, and can be saved.
import ./decoder { BadEncoding, Decoder }
import ./encoder { Encoder }
import ./format {
  decoding, encoding, is_table, max_symbol_size, max_symbols, saved_table, table_signature,
}
import ./training

// A symbol's code is its position in `symbols`.
pub type Table { pub readonly symbols: List<List<u8>>, encoder: Encoder, decoder: Decoder }
  claim is_table(@symbols)
  claim @encoder.symbols() == @symbols
  claim @decoder.symbols == @symbols

// Why a list of symbols or a saved table was refused. A number is the code of the symbol at fault.
pub type BadTable =
  | too_many_symbols
  | bad_symbol_size(Size)
  | repeated_symbol(Size)
  | bad_signature
  | truncated
  | trailing_bytes

pub BadTable is Shown {
  fn text(self) -> Text {
    match self {
      :too_many_symbols => "a table can't have more than {max_symbols} symbols"
      :bad_symbol_size(code) => "symbol {code} isn't 1 to {max_symbol_size} bytes long"
      :repeated_symbol(code) => "symbol {code} is the same as an earlier one"
      :bad_signature => "this isn't a saved table, or is one in another version of the format"
      :truncated => "the saved table is incomplete"
      :trailing_bytes => "there's more data after the saved table"
    }
  }
}

// Whether this is something that's wrong with the symbols.
spec fn BadTable.is_fault_of(self, symbols: [List<u8>]) -> Bool {
  match self {
    :too_many_symbols => symbols.size > 255
    :bad_symbol_size(code) => code < symbols.size and not (1 <= symbols[code].size <= 8)
    :repeated_symbol(code) => code < symbols.size and symbols[..code].has(symbols[code])
    :bad_signature | :truncated | :trailing_bytes => false
  }
}

// Learns a table from a sample of titles. Each round reads the whole sample, and some ten thousand
// titles are plenty. The same sample and rounds always give the same table, which may be far from
// the best one.
pub fn Table.train(sample: [[u8]], rounds: Size = 16) -> Table {
  claim terminates

  table_with(training.learn_symbols(sample, rounds))
}

// Makes a table of your own symbols: at most 255, all different, and each of 1 to 8 bytes.
pub fn Table.of(take symbols: List<List<u8>>) -> Table fails BadTable {
  claim never panics
  claim terminates
  claim succeeds == is_table(old symbols)
  claim if succeeds { result.symbols == old symbols }
  claim if fails problem { problem.is_fault_of(old symbols) }

  if symbols.size > max_symbols { fail :too_many_symbols }
  for code, symbol in symbols {
    if symbol.is_empty() or symbol.size > max_symbol_size { fail :bad_symbol_size(code) }

    // With two codes for one symbol, there would be no saying which a title's encoding has.
    if symbols[..code].has(symbol) { fail :repeated_symbol(code) }
  }

  table_with(symbols)
}

fn table_with(take symbols: List<List<u8>>) -> Table {
  proved require is_table(symbols)

  Table { encoder: Encoder.new(symbols), decoder: Decoder.new(symbols), symbols }
}

// Returns the title's encoding, which is at most twice as long. A title can be any text or bytes.
// Under one table, two titles have the same encoding exactly when they're equal.
pub fn Table.encode(self, title: [u8]) -> List<u8> {
  claim never panics
  claim terminates
  claim result == encoding(@symbols, title)

  var codes = List<u8>()
  @encode_into(title, edit codes)

  // The encoder's room is more than twice the title, and callers keep encodings to save memory.
  codes.shrink_to_fit()
  codes
}

// Appends the title's encoding to `out`, so that one buffer can serve many.
pub fn Table.encode_into(self, title: [u8], edit out: List<u8>) {
  claim never panics
  claim terminates
  claim out == old out + encoding(@symbols, title)

  @encoder.encode(title, edit out)
}

// Returns the title that these codes stand for.
pub fn Table.decode(self, codes: [u8]) -> List<u8> fails BadEncoding {
  claim never panics
  claim terminates
  claim match decoding(@symbols, codes) {
    some(title) => succeeds and result == title
    none => fails
  }

  claim if fails problem { problem.is_fault_of(@symbols, codes) }

  @decoder.decoded(codes)
}

// Appends the title to `out`, so that one buffer can serve many. A failure leaves `out` as it was.
pub fn Table.decode_into(self, codes: [u8], edit out: List<u8>) fails BadEncoding {
  claim never panics
  claim terminates
  claim match decoding(@symbols, codes) {
    some(title) => succeeds and out == old out + title
    none => fails and out == old out
  }

  claim if fails problem { problem.is_fault_of(@symbols, codes) }

  @decoder.decode(codes, edit out)
}

// Returns the table in at most 2,300 bytes, which `from_bytes` reads.
pub fn Table.to_bytes(self) -> List<u8> {
  claim never panics
  claim terminates
  claim result == saved_table(@symbols) and result.size <= 2300

  var bytes = table_signature.list()
  bytes.push(u8(@symbols.size))
  for code, symbol in @symbols {
    invariant bytes.size <= table_signature.size + 1 + (1 + max_symbol_size) * code

    bytes.push(u8(symbol.size))
    bytes.extend(symbol)
  }

  bytes
}

// Loads a table, and refuses any bytes that `to_bytes` couldn't have returned. There's no checksum,
// so damage inside a symbol can go unnoticed.
pub fn Table.from_bytes(bytes: [u8]) -> Table fails BadTable {
  claim never panics
  claim terminates
  claim if succeeds { bytes == saved_table(result.symbols) }
  claim every original: List<List<u8>> {
    if is_saved_as(original, bytes) { succeeds and result.symbols == original }
  }

  if bytes.size < table_signature.size { fail :truncated }
  if not bytes.starts_with(table_signature) { fail :bad_signature }
  count = bytes.get(table_signature.size) else fail :truncated

  var symbols = List<List<u8>>(), at = table_signature.size + 1
  for code in 0..count {
    invariant symbols.size == code and at <= bytes.size
    invariant bytes[..at] == table_signature[..] + [count] + format.symbol_entries(symbols)
    invariant every original: List<List<u8>> {
      if is_saved_as(original, bytes) { symbols == original[..code] }
    }

    // If the bytes are a saved table, its next entry is here.
    prove every original: List<List<u8>> {
      if is_saved_as(original, bytes) {
        at + 1 + original[code].size <= bytes.size
          and bytes[at] == original[code].size
          and bytes[at + 1..at + 1 + bytes[at]] == original[code]
      }
    }

    size = bytes.get(at) else fail :truncated
    symbol = bytes.slice(at + 1, at + 1 + size) else fail :truncated
    symbols.push(symbol.list())
    at += 1 + size
  }

  if at < bytes.size { fail :trailing_bytes }
  Table.of(symbols)
}

spec fn is_saved_as(symbols: [List<u8>], bytes: [u8]) -> Bool {
  is_table(symbols) and bytes == saved_table(symbols)
}
