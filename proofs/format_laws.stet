// The laws that follow from the rules in format.stet, whatever code carries those out.
import crc
import ../format { decoding, encoding, is_table, longest_match, sealed }

// Any title decodes exactly from its own encoding and the table.
pub proof fn decodes_exactly(symbols: [List<u8>], title: [u8]) {
  require is_table(symbols)
  decreases title.size
  claim decoding(symbols, encoding(symbols, title)) == some(title)

  if title.size > 0 {
    step = if longest_match(symbols, title) is some(code) { symbols[code].size } else { 1 }
    decodes_exactly(symbols, title[step..])
  }
}

// Under one table, two titles have equal encodings exactly when they're equal.
pub proof fn equal_exactly_when_titles_are(symbols: [List<u8>], a: [u8], b: [u8]) {
  require is_table(symbols)
  claim (encoding(symbols, a) == encoding(symbols, b)) == (a == b)

  // Equal encodings decode to one title, which is a.
  decodes_exactly(symbols, a)

  // That title is b too.
  decodes_exactly(symbols, b)
}

// Codes that decode still give the same title when more symbols come after the table's own.
pub proof fn decodes_with_more_symbols(symbols: [List<u8>], more: [List<u8>], codes: [u8]) {
  require symbols.is_prefix_of(more)
  decreases codes.size
  claim if decoding(symbols, codes) is some(title) { decoding(more, codes) == some(title) }

  if codes.size > 0 and decoding(symbols, codes) is not none {
    decodes_with_more_symbols(symbols, more, codes[if codes[0] == 255 { 2 } else { 1 }..])
  }
}

// However badly the table suits a title, its encoding is at most twice as long.
pub proof fn at_most_doubles(symbols: [List<u8>], title: [u8]) {
  require is_table(symbols)
  decreases title.size
  claim encoding(symbols, title).size <= 2 * title.size

  if title.size > 0 {
    step = if longest_match(symbols, title) is some(code) { symbols[code].size } else { 1 }
    at_most_doubles(symbols, title[step..])
  }
}

// An escape after the last step of any valid encoding makes it invalid.
pub proof fn dangling_escape_is_invalid(symbols: [List<u8>], codes: [u8]) {
  require decoding(symbols, codes) is not none
  decreases codes.size
  claim decoding(symbols, codes + [255]) is none

  if codes.size > 0 {
    dangling_escape_is_invalid(symbols, codes[if codes[0] == 255 { 2 } else { 1 }..])
  }
}

// So does a code that the table lacks, whatever comes after it.
pub proof fn unknown_code_is_invalid(symbols: [List<u8>], codes: [u8], at: Int) {
  require 0 <= at < codes.size, symbols.size <= codes[at] < 255
  require decoding(symbols, codes[..at]) is not none
  decreases at
  claim decoding(symbols, codes) is none

  if at > 0 {
    step = if codes[0] == 255 { 2 } else { 1 }
    unknown_code_is_invalid(symbols, codes[step..], at - step)
  }
}

// No two sealed bodies differ in just one byte.
pub proof fn seal_shows_change(a: [u8], b: [u8], at: Int, byte: u8) {
  require 0 <= at < sealed(a).size, sealed(b) == sealed(a).with_item_at(at, byte)
  claim sealed(a)[at] == byte

  spec end = sealed(a).size - 4
  if at < end { crc.crc32_shows_change(0, sealed(a)[..end], at, byte) }
}
