// What a table, an encoding and a saved catalogue are. The rest of the package is a fast way to
// follow these rules.
//
// A table is a list of different substrings, called symbols. A symbol's code is its position.
// An encoding is a series of steps. Each is a symbol's code, or the escape and one literal byte.
import crc
import leb128

pub const max_symbols = 255

// The one code that no symbol has.
pub const escape: u8 = 255

// A symbol fits in one 64-bit word, so that it takes one step to compare it or to copy it.
pub const max_symbol_size = 8

// Whether these symbols make a table.
pub spec fn is_table(symbols: [List<u8>]) -> Bool {
  symbols.size <= 255
    and (every symbol in symbols { 1 <= symbol.size <= 8 })
    and every i in 0..symbols.size {
      every j in 0..i { symbols[i] != symbols[j] }
    }
}

// The code of the longest symbol that the text starts with, if there is one.
pub spec fn longest_match(symbols: [List<u8>], text: [u8]) -> Int? {
  claim if result is some(code) { 0 <= code < symbols.size and text.starts_with(symbols[code]) }
  claim every symbol in symbols {
    if text.starts_with(symbol) { result is some(code) and symbol.size <= symbols[code].size }
  }

  last = symbols.last() else return none
  best = longest_match(symbols[..symbols.size - 1], text)
  if not text.starts_with(last) { return best }
  if best is some(code) and symbols[code].size >= last.size { best } else { symbols.size - 1 }
}

// A title is encoded from the left, by its longest match, or by an escape if there's no match.
pub spec fn encoding(symbols: [List<u8>], title: [u8]) -> [u8] {
  decreases title.size

  first = title.first() else return []
  if longest_match(symbols, title) is some(code) and symbols[code].size > 0 {
    [u8.wrap(code)] + encoding(symbols, title[symbols[code].size..])
  } else {
    [255, first] + encoding(symbols, title[1..])
  }
}

// The encoding of a lot's title. A withdrawn lot has neither.
pub spec fn lot_encoding(symbols: [List<u8>], title: [u8]?) -> [u8]? {
  some(encoding(symbols, try title))
}

// The title that some codes stand for, or none if they have an unknown code or a dangling escape.
pub spec fn decoding(symbols: [List<u8>], codes: [u8]) -> [u8]? {
  code = codes.first() else return some([])
  if code == 255 {
    if codes.size < 2 { return none }
    return [codes[1]] + (try decoding(symbols, codes[2..]))
  }

  if code >= symbols.size { return none }
  symbols[code] + (try decoding(symbols, codes[1..]))
}

// Whether the codes are whole steps up to this position, and the next is a code that the table
// lacks.
pub spec fn has_unknown_code(symbols: [List<u8>], codes: [u8], at: Int) -> Bool {
  0 <= at < codes.size
    and symbols.size <= codes[at] < 255
    and decoding(symbols, codes[..at]) is not none
}

// Whether the codes are whole steps, and then an escape and nothing more.
pub spec fn has_dangling_escape(symbols: [List<u8>], codes: [u8]) -> Bool {
  codes.last() == 255 and decoding(symbols, codes[..codes.size - 1]) is not none
}

// A saved table starts with these bytes. The last is the version of the format.
pub const table_signature: [u8; 4] = ['T', 'P', 'K', '1']

// A saved table is the signature, a byte that counts the symbols, and then an entry for each.
pub spec fn saved_table(symbols: [List<u8>]) -> [u8] {
  table_signature[..] + [u8.wrap(symbols.size)] + symbol_entries(symbols)
}

// A symbol's entry is a byte that gives its size, and then the symbol.
pub spec fn symbol_entries(symbols: [List<u8>]) -> [u8] {
  last = symbols.last() else return []
  symbol_entries(symbols[..symbols.size - 1]) + [u8.wrap(last.size)] + last
}

// A saved catalogue starts with these bytes. The last is the version of the format.
pub const catalogue_signature: [u8; 4] = ['T', 'P', 'C', '1']

// A saved catalogue depends only on its symbols and its lots' titles, where a withdrawn lot has
// none. Its numbers of a fixed size are big-endian.
pub spec fn saved_catalogue(symbols: [List<u8>], titles: [List<u8>?]) -> [u8] {
  sealed(catalogue_body(symbols, titles))
}

// First come the signature and the body's size in 8 bytes. After the body, 4 bytes have the CRC-32
// of all that's before them.
pub spec fn sealed(body: [u8]) -> [u8] {
  covered = catalogue_signature[..] + big_endian_bytes(body.size, 8) + body
  covered + big_endian_bytes(Int(crc.crc32_of(0, covered)), 4)
}

// The body is the number of lots in 8 bytes, the saved table's size in 2, the saved table, and then
// an entry for each lot.
pub spec fn catalogue_body(symbols: [List<u8>], titles: [List<u8>?]) -> [u8] {
  big_endian_bytes(titles.size, 8)
    + big_endian_bytes(saved_table(symbols).size, 2)
    + saved_table(symbols)
    + lot_entries(symbols, titles)
}

pub spec fn lot_entries(symbols: [List<u8>], titles: [List<u8>?]) -> [u8] {
  titles.flat_map(title => lot_entry(lot_encoding(symbols, title)))
}

// A withdrawn lot's entry is a 0. Another's is one more than its encoding's size, as the shortest
// LEB128 number, and then the encoding.
pub spec fn lot_entry(lot_codes: [u8]?) -> [u8] {
  codes = lot_codes else return [0]
  leb128.encoding(codes.size + 1) + codes
}
