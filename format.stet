// What a table and an encoding are. The rest of the package is a fast way to follow these rules.
//
// A table is a list of different substrings, called symbols. A symbol's code is its position.
// An encoding is a series of steps. Each is a symbol's code, or the escape and one literal byte.

pub const max_symbols = 255

// The one code that no symbol has.
pub const escape: u8 = 255

// A symbol fits in one 64-bit word, so that it takes one step to compare it or to copy it.
pub const max_symbol_size = 8

// Whether these symbols make a table.
pub spec fn is_table(symbols: [List<u8>]) -> Bool {
  symbols.size <= 255
    and (every symbol in symbols { 1 <= symbol.size <= 8 })
    and every i in 0..symbols.size {
      every j in 0..i { symbols[i] != symbols[j] }
    }
}

// The code of the longest symbol that the text starts with, if there is one.
pub spec fn longest_match(symbols: [List<u8>], text: [u8]) -> Int? {
  claim if result is some(code) { 0 <= code < symbols.size and text.starts_with(symbols[code]) }
  claim every symbol in symbols {
    if text.starts_with(symbol) { result is some(code) and symbol.size <= symbols[code].size }
  }

  last = symbols.last() else return none
  best = longest_match(symbols[..symbols.size - 1], text)
  if not text.starts_with(last) { return best }
  if best is some(code) and symbols[code].size >= last.size { best } else { symbols.size - 1 }
}

// A title is encoded from the left, by its longest match, or by an escape if there's no match.
pub spec fn encoding(symbols: [List<u8>], title: [u8]) -> [u8] {
  decreases title.size

  first = title.first() else return []
  if longest_match(symbols, title) is some(code) and symbols[code].size > 0 {
    [u8.wrap(code)] + encoding(symbols, title[symbols[code].size..])
  } else {
    [255, first] + encoding(symbols, title[1..])
  }
}

// The encoding of a lot's title. A withdrawn lot has neither.
pub spec fn lot_encoding(symbols: [List<u8>], title: [u8]?) -> [u8]? {
  some(encoding(symbols, try title))
}

// The title that some codes stand for, or none if they have an unknown code or a dangling escape.
pub spec fn decoding(symbols: [List<u8>], codes: [u8]) -> [u8]? {
  code = codes.first() else return some([])
  if code == 255 {
    if codes.size < 2 { return none }
    return [codes[1]] + (try decoding(symbols, codes[2..]))
  }

  if code >= symbols.size { return none }
  symbols[code] + (try decoding(symbols, codes[1..]))
}

// Whether the codes are whole steps up to this position, and the next is a code that the table
// lacks.
pub spec fn has_unknown_code(symbols: [List<u8>], codes: [u8], at: Int) -> Bool {
  0 <= at < codes.size
    and symbols.size <= codes[at] < 255
    and decoding(symbols, codes[..at]) is not none
}

// Whether the codes are whole steps, and then an escape and nothing more.
pub spec fn has_dangling_escape(symbols: [List<u8>], codes: [u8]) -> Bool {
  codes.last() == 255 and decoding(symbols, codes[..codes.size - 1]) is not none
}

// A saved table starts with these bytes. The last is the version of the format.
pub const signature: [u8; 4] = ['T', 'P', 'K', '1']

// A saved table is the signature, a byte that counts the symbols, and then an entry for each.
pub spec fn saved(symbols: [List<u8>]) -> [u8] {
  signature[..] + [u8.wrap(symbols.size)] + entries(symbols)
}

// A symbol's entry is a byte that gives its size, and then the symbol.
pub spec fn entries(symbols: [List<u8>]) -> [u8] {
  last = symbols.last() else return []
  entries(symbols[..symbols.size - 1]) + [u8.wrap(last.size)] + last
}
