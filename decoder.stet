// Decodes with a table lookup and one store for each code.
import ./format {
  decoding, escape, has_dangling_escape, has_unknown_code, max_symbol_size, max_symbols,
}

// An unknown code comes with its offset in the encoding.
pub type BadEncoding = dangling_escape | unknown_code(Size)

pub BadEncoding is Shown {
  fn text(self) -> Text {
    match self {
      :dangling_escape => "the encoding ends in an escape, with no byte after it"
      :unknown_code(offset) => "the code at byte {offset} of the encoding isn't in the table"
    }
  }
}

// Whether this is the first thing that's wrong with the codes.
pub spec fn BadEncoding.is_fault_of(self, symbols: [List<u8>], codes: [u8]) -> Bool {
  match self {
    :dangling_escape => has_dangling_escape(symbols, codes)
    :unknown_code(offset) => has_unknown_code(symbols, codes, offset)
  }
}

// A typical title is decoded the quick way, into this much room, which is cleared without a call.
const quick_room: [u8; 128] = [0; 128]

// The tables have an entry for each code, and then from here one for each byte after an escape.
const first_literal = 256
const entry_count = first_literal + 256

// An entry that the quick way can't decode has this size, so that it runs out of room and gives up.
// Those are the unused codes, and an escaped escape, which `bases` would take for another escape.
const too_large = quick_room.size

// With a u8, the compiler spends another instruction on each lookup.
type EntrySize = u16 where it <= too_large
type Base = u16 where it <= first_literal

// Each entry's bytes, padded to a word, and their number, which is 0 for the escape. `bases` has
// what a byte adds to the next byte, to give that one's entry.
pub type Decoder {
  words: [u64; entry_count],
  sizes: [EntrySize; entry_count],
  bases: [Base; 256],
  pub readonly symbols: ProofOnly<List<List<u8>>>,
}
  claim @symbols.size <= max_symbols
  claim every symbol in @symbols { 1 <= symbol.size <= max_symbol_size }
  claim every entry in 0..entry_count {
    holds(@words[entry], @sizes[entry], entry_text(@symbols, entry))
  }

  claim every code in 0..256 {
    @bases[code] == if code == escape { first_literal } else { 0 }
  }

// The bytes that an entry stands for, or none if the quick way can't decode it.
spec fn entry_text(symbols: [List<u8>], entry: Int) -> [u8]? {
  if entry == escape { return some([]) }
  if 0 <= entry < symbols.size { return symbols[entry] }
  if first_literal <= entry < first_literal + escape { [u8(entry - first_literal)] } else { none }
}

spec fn holds(word: u64, size: Int, text: [u8]?) -> Bool {
  bytes = text else return size == too_large
  size == bytes.size <= 8 and every k in 0..size { byte_of(word, k) == bytes[k] }
}

pub fn Decoder.new(symbols: [List<u8>]) -> Decoder {
  require symbols.size <= max_symbols
  require every symbol in symbols { 1 <= symbol.size <= max_symbol_size }
  claim result.symbols == symbols

  var decoder = Decoder {
    words: [0; entry_count],
    sizes: [too_large; entry_count],
    bases: [0; 256],
    symbols: proof_only(symbols),
  }

  for code, symbol in symbols {
    decoder.words[code] = symbol.load_le64_padded()
    decoder.sizes[code] = u16(symbol.size)
  }

  decoder.sizes[escape] = 0
  decoder.bases[escape] = first_literal
  for byte in 0..Int(escape) {
    decoder.words[first_literal + byte] = u64(byte)
    decoder.sizes[first_literal + byte] = 1
  }

  decoder
}

// Appends the title to out, or fails and leaves out as it was.
pub inline fn Decoder.decode(self, codes: [u8], edit out: List<u8>) fails BadEncoding {
  claim succeeds == (decoding(@symbols, codes) is not none)
  claim if fails problem { problem.is_fault_of(@symbols, codes) }
  claim out == old out + (decoding(@symbols, codes) else [])

  start = out.size
  out.extend(quick_room)
  if @write_quickly(codes, edit out[start..]) is some(size) {
    out.truncate(start + size)
  } else {
    out.truncate(start)
    @decode_any(codes, edit out)
  }
}

// The same for a new list, which is quicker to allocate at a fixed size than to grow.
pub inline fn Decoder.decoded(self, codes: [u8]) -> List<u8> fails BadEncoding {
  claim succeeds == (decoding(@symbols, codes) is not none)
  claim if fails problem { problem.is_fault_of(@symbols, codes) }
  claim if succeeds { decoding(@symbols, codes) == some(result) }

  if codes.is_empty() { return [] }

  var title = quick_room.list()
  if @write_quickly(codes, edit title) is some(size) {
    title.truncate(size)
  } else {
    title.clear()
    @decode_any(codes, edit title)
  }

  title
}

// There's room for a whole word after this.
type QuickEnd = Int where 0 <= it <= quick_room.size - max_symbol_size

// The quick loop takes this many bytes at a time.
const group_size = 4

// Writes the title at the start of room, and returns its size. No branch asks whether a byte is an
// escape. It returns none if the title is tiny or doesn't fit, or the codes are unusual or wrong.
inline fn Decoder.write_quickly(self, codes: [u8], edit room: [u8]) -> Size? {
  require room.size == quick_room.size
  claim if result is some(size) {
    size <= room.size and decoding(@symbols, codes) == some(room[..size])
  }

  if codes.size < group_size { return none }

  // The first group is written whole, but only kept as far as leaves whole groups after it.
  var end: QuickEnd = 0, base: Base = 0, ends = [QuickEnd(0); group_size]
  for k in 0..group_size {
    invariant every j in 0..k {
      ends[j] <= end and has_read(@symbols, codes, j + 1, @bases[codes[j]], room[..ends[j]])
    }

    proof reads_one_more(@symbols, codes, k, base, room[..end])
    end = try QuickEnd.of(@put(Int(base) + codes[k], edit room, end))
    (ends[k], base) = (end, @bases[codes[k]])
  }

  last = (codes.size - 1) % group_size
  (end, base) = (ends[last], @bases[codes[last]])
  var at = last + 1
  while at <= codes.size - group_size {
    invariant at <= codes.size and (codes.size - at) % group_size == 0
    invariant has_read(@symbols, codes, at, base, room[..end])

    for k in 0..group_size {
      invariant has_read(@symbols, codes, at + k, base, room[..end])

      proof reads_one_more(@symbols, codes, at + k, base, room[..end])
      code = codes[at + k]
      end = try QuickEnd.of(@put(Int(base) + code, edit room, end))
      base = @bases[code]
    }

    at += group_size
  }

  if base == 0 { end } else { none }
}

// Writes an entry at `end`, and returns the new end. A whole word is quicker to store than part of
// one, and the next entry overwrites the padding.
inline fn Decoder.put(self, entry: Int, edit room: [u8], end: Size) -> Size {
  proved require 0 <= entry < entry_count and end + 8 <= room.size
  claim match entry_text(@symbols, entry) {
    some(text) => result == end + text.size
      and result <= room.size
      and room[..result] == (old room)[..end] + text
    none => result == end + too_large
  }

  (word, size) = (@words[entry], @sizes[entry])
  room.store_le64(end, word)
  end + size
}

// The list grows as it's written. Room for the longest title that the codes could stand for would
// be up to 16 times too much.
fn Decoder.decode_any(self, codes: [u8], edit out: List<u8>) fails BadEncoding {
  claim succeeds == (decoding(@symbols, codes) is not none)
  claim if fails problem { problem.is_fault_of(@symbols, codes) }
  claim out == old out + (decoding(@symbols, codes) else [])

  start = out.size
  var at: Size = 0
  while at < codes.size {
    invariant start <= out.size and out[..start] == old out
    invariant has_read(@symbols, codes, at, 0, out[start..])

    proof stays_valid(@symbols, codes[..at], codes[at..at + 1])
    proof if at + 2 <= codes.size { stays_valid(@symbols, codes[..at], codes[at..at + 2]) }
    code = codes[at]
    if 1 <= @sizes[code] <= max_symbol_size {
      end = out.size + @sizes[code]
      out.put_le64(@words[code])
      out.truncate(end)
      at += 1
    } else if code == escape and codes.get(at + 1) is some(byte) {
      out.push(byte)
      at += 2
    } else {
      out.truncate(start)
      fail if code == escape { :dangling_escape } else { :unknown_code(at) }
    }
  }
}

// The first `count` codes have given `start`, and what's left decides the rest of the title. If the
// last of them is an escape that still needs its byte, `base` isn't 0.
spec fn has_read(symbols: [List<u8>], codes: [u8], count: Int, base: Int, start: [u8]) -> Bool {
  if not (0 <= count <= codes.size) { return false }
  if base != 0 and not (base == first_literal and count > 0 and codes[count - 1] == escape) {
    return false
  }

  match decoding(symbols, codes[if base == 0 { count } else { count - 1 }..]) {
    some(rest) => decoding(symbols, codes) == some(start + rest)
    none => decoding(symbols, codes) is none
  }
}

proof fn reads_one_more(symbols: [List<u8>], codes: [u8], count: Int, base: Int, start: [u8]) {
  require symbols.size <= max_symbols,
    count < codes.size,
    has_read(symbols, codes, count, base, start)
  claim if entry_text(symbols, base + codes[count]) is some(text) {
    has_read(
      symbols,
      codes,
      count + 1,
      if codes[count] == escape { first_literal } else { 0 },
      start + text,
    )
  }
}

proof fn stays_valid(symbols: [List<u8>], codes: [u8], more: [u8]) {
  require decoding(symbols, codes) is not none
  decreases codes.size
  claim if decoding(symbols, more) is not none { decoding(symbols, codes + more) is not none }

  if codes.size > 0 {
    stays_valid(symbols, codes[if codes[0] == escape { 2 } else { 1 }..], more)
  }
}
