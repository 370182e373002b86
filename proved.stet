// The rules in NOTES.md that take several calls to state, about the code that callers run. The
// package's users can't import this file.
import ./format { decoding }
import ./laws
import ./titlepack { Table }

// Any title decodes exactly from its own bytes and the table.
pub proof fn decodes_exactly(symbol_table: Table, title: [u8]) {
  claim symbol_table.decode(symbol_table.encode(title)) == title

  laws.decodes_exactly(symbol_table.symbols, title)
}

// It still does after the table has been saved and loaded.
pub proof fn decodes_after_loading(symbol_table: Table, title: [u8]) {
  claim Table.from_bytes(symbol_table.to_bytes()).decode(symbol_table.encode(title)) == title

  laws.decodes_exactly(symbol_table.symbols, title)
}

// Under one table, two titles have equal encodings exactly when they're equal.
pub proof fn equal_exactly_when_titles_are(symbol_table: Table, a: [u8], b: [u8]) {
  claim (symbol_table.encode(a) == symbol_table.encode(b)) == (a == b)

  laws.equal_exactly_when_titles_are(symbol_table.symbols, a, b)
}

// However badly the table suits a title, its encoding is at most twice as long.
pub proof fn at_most_doubles(symbol_table: Table, title: [u8]) {
  claim symbol_table.encode(title).size <= 2 * title.size

  laws.at_most_doubles(symbol_table.symbols, title)
}

// Valid codes are refused if they're followed by an escape and nothing more.
pub proof fn dangling_escape_is_refused(symbol_table: Table, valid: [u8], codes: [u8]) {
  require codes == valid + [255]
  claim if symbol_table.decode(valid) succeeds { symbol_table.decode(codes) fails _ }

  if decoding(symbol_table.symbols, valid) is not none {
    laws.dangling_escape_is_invalid(symbol_table.symbols, valid)
  }
}

// They're refused too if they're followed by a code that the table lacks, whatever comes after it.
pub proof fn unknown_code_is_refused(symbol_table: Table, codes: [u8], at: Size) {
  require at < codes.size, symbol_table.symbols.size <= codes[at] < 255
  claim if symbol_table.decode(codes[..at]) succeeds { symbol_table.decode(codes) fails _ }

  if decoding(symbol_table.symbols, codes[..at]) is not none {
    laws.unknown_code_is_invalid(symbol_table.symbols, codes, at)
  }
}
