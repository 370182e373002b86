// The laws of the calls that users run: the rules in NOTES.md that take several calls to state.
// Most follow from those in format_laws.stet, which are about the format alone.
part of proved

// Any title decodes exactly from its own bytes and the table.
pub proof fn decodes_exactly(symbol_table: Table, title: [u8]) {
  claim symbol_table.decode(symbol_table.encode(title)) == title

  format_laws.decodes_exactly(symbol_table.symbols, title)
}

// It still does after the table has been saved and loaded.
pub proof fn decodes_after_loading(symbol_table: Table, title: [u8]) {
  claim Table.from_bytes(symbol_table.to_bytes()).decode(symbol_table.encode(title)) == title

  format_laws.decodes_exactly(symbol_table.symbols, title)
}

// Under one table, two titles have equal encodings exactly when they're equal.
pub proof fn equal_exactly_when_titles_are(symbol_table: Table, a: [u8], b: [u8]) {
  claim (symbol_table.encode(a) == symbol_table.encode(b)) == (a == b)

  format_laws.equal_exactly_when_titles_are(symbol_table.symbols, a, b)
}

// However badly the table suits a title, its encoding is at most twice as long.
pub proof fn at_most_doubles(symbol_table: Table, title: [u8]) {
  claim symbol_table.encode(title).size <= 2 * title.size

  format_laws.at_most_doubles(symbol_table.symbols, title)
}

// Valid codes are refused if they're followed by an escape and nothing more.
pub proof fn dangling_escape_is_refused(symbol_table: Table, valid: [u8], codes: [u8]) {
  require codes == valid + [255]
  claim if symbol_table.decode(valid) succeeds { symbol_table.decode(codes) fails _ }

  if decoding(symbol_table.symbols, valid) is not none {
    format_laws.dangling_escape_is_invalid(symbol_table.symbols, valid)
  }
}

// They're refused too if they're followed by a code that the table lacks, whatever comes after it.
pub proof fn unknown_code_is_refused(symbol_table: Table, codes: [u8], at: Size) {
  require at < codes.size, symbol_table.symbols.size <= codes[at] < 255
  claim if symbol_table.decode(codes[..at]) succeeds { symbol_table.decode(codes) fails _ }

  if decoding(symbol_table.symbols, codes[..at]) is not none {
    format_laws.unknown_code_is_invalid(symbol_table.symbols, codes, at)
  }
}

// A saved catalogue loads with the same table, numbers, titles and withdrawals.
pub proof fn catalogue_loads_as_saved(catalogue: Catalogue) {
  claim Catalogue.from_bytes(catalogue.to_bytes()).titles == catalogue.titles
  claim Catalogue.from_bytes(catalogue.to_bytes()).symbol_table.symbols
    == catalogue.symbol_table.symbols
}

// Nothing of a catalogue's history is saved, so a withdrawn or replaced title can't be read there.
pub proof fn history_leaves_no_trace(a: Catalogue, b: Catalogue) {
  require a.symbol_table.symbols == b.symbol_table.symbols, a.titles == b.titles
  claim a.to_bytes() == b.to_bytes()
}

// A copy of a saved catalogue is refused if it's cut short, or has bytes after its end.
pub proof fn wrong_size_is_refused(catalogue: Catalogue, damaged: [u8]) {
  spec bytes = catalogue.to_bytes()

  require damaged != bytes, damaged.is_prefix_of(bytes) or bytes.is_prefix_of(damaged)

  claim Catalogue.from_bytes(damaged) fails _
}

// So is one that has any one byte changed.
pub proof fn changed_byte_is_refused(catalogue: Catalogue, damaged: [u8], at: Size, byte: u8) {
  spec bytes = catalogue.to_bytes()

  require at < bytes.size, byte != bytes[at], damaged == bytes.with_item_at(at, byte)

  claim Catalogue.from_bytes(damaged) fails _

  if Catalogue.from_bytes(damaged) returns loaded {
    format_laws.seal_shows_change(body_of(catalogue), body_of(loaded), at, byte)
  }
}

spec fn body_of(catalogue: Catalogue) -> [u8] {
  catalogue_body(catalogue.symbol_table.symbols, catalogue.titles)
}

// A buyer is never sent to a lot that's withdrawn, or that reads as another title.
pub proof fn found_lots_are_on_offer(catalogue: Catalogue, query: [u8]) {
  claim every lot in catalogue.find(query) {
    not catalogue.is_withdrawn(lot) and catalogue.title(lot) == some(query)
  }
}

// Training with no number of rounds gives the same table as training with 16.
pub proof fn trains_for_16_rounds_by_default(sample: [[u8]]) {
  claim Table.train(sample).symbols == Table.train(sample, 16).symbols
}
