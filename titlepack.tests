fn table_of(symbols: [Str]) -> Table { Table.of(symbols.map(symbol => symbol.bytes.list())) }

// The largest table that there can be.
fn full_symbols() -> List<List<u8>> { List.filled_by(255, i => concat(["symbol ", [u8(i)]])) }

test "symbols that don't make a table are refused" {
  expect table_of(["oak", ""]) fails :bad_symbol_size(1)
  expect table_of(["mahogany "]) fails :bad_symbol_size(0)
  expect table_of(["oak", "elm", "oak"]) fails :repeated_symbol(2)
  expect Table.of(full_symbols() + [['x']]) fails :too_many_symbols
}

test "a saved table, worked by hand" {
  saved_bytes = concat(["TPK1", [2, 3], "oak", [1], " "])
  expect table_of(["oak", " "]).to_bytes() == saved_bytes
  expect Table.from_bytes(saved_bytes).symbols == table_of(["oak", " "]).symbols
}

test "the smallest and largest tables load as they were saved" {
  expect Table.from_bytes(table_of([]).to_bytes()).symbols.is_empty()

  largest = Table.of(full_symbols()).to_bytes()
  expect largest.size == 2300
  expect Table.from_bytes(largest).symbols == full_symbols()
}

test "a saved table that's cut short anywhere is refused" {
  bytes = table_of(["mahogany", "oak", " "]).to_bytes()
  expect Table.from_bytes(bytes[..each(0..bytes.size)]) fails :truncated
}

test "a malformed saved table is refused" {
  expect Table.from_bytes(concat(["TPK2", [0]])) fails :bad_signature
  expect Table.from_bytes(concat(["TPK1", [0, 0]])) fails :trailing_bytes
  expect Table.from_bytes(concat(["TPK1", [1, 0]])) fails :bad_symbol_size(0)
  expect Table.from_bytes(concat(["TPK1", [1, 9], "mahogany "])) fails :bad_symbol_size(0)
  expect Table.from_bytes(concat(["TPK1", [2, 1], "a", [1], "a"])) fails :repeated_symbol(1)
}
