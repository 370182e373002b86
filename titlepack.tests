fn table_of(symbols: [Str]) -> Table { Table.of(symbols.map(symbol => symbol.bytes.list())) }

// The largest table that there can be.
fn full_symbols() -> List<List<u8>> { List.filled_by(255, i => concat(["symbol ", [u8(i)]])) }

test "symbols that don't make a table are refused" {
  expect table_of(["oak", ""]) fails :bad_symbol_size(1)
  expect table_of(["mahogany "]) fails :bad_symbol_size(0)
  expect table_of(["oak", "elm", "oak"]) fails :repeated_symbol(2)
  expect Table.of(full_symbols() + [['x']]) fails :too_many_symbols
}

test "a saved table, worked by hand" {
  saved_bytes = concat(["TPK1", [2, 3], "oak", [1], " "])
  expect table_of(["oak", " "]).to_bytes() == saved_bytes
  expect Table.from_bytes(saved_bytes).symbols == table_of(["oak", " "]).symbols
}

test "the smallest and largest tables load as they were saved" {
  expect Table.from_bytes(table_of([]).to_bytes()).symbols.is_empty()

  largest = Table.of(full_symbols()).to_bytes()
  expect largest.size == 2300
  expect Table.from_bytes(largest).symbols == full_symbols()
}

test "a saved table that's cut short anywhere is refused" {
  bytes = table_of(["mahogany", "oak", " "]).to_bytes()
  expect Table.from_bytes(bytes[..each(0..bytes.size)]) fails :truncated
}

test "a malformed saved table is refused" {
  expect Table.from_bytes(concat(["TPK2", [0]])) fails :bad_signature
  expect Table.from_bytes(concat(["TPK1", [0, 0]])) fails :trailing_bytes
  expect Table.from_bytes(concat(["TPK1", [1, 0]])) fails :bad_symbol_size(0)
  expect Table.from_bytes(concat(["TPK1", [1, 9], "mahogany "])) fails :bad_symbol_size(0)
  expect Table.from_bytes(concat(["TPK1", [2, 1], "a", [1], "a"])) fails :repeated_symbol(1)
}

test "decoding, worked by hand" {
  furniture = table_of(["mahogany", " ", "pair of"])
  expect furniture.decode([2, 1, 0, 255, '!']) == "pair of mahogany!".bytes
  expect furniture.decode([255, 255, 255, 0]) == [255, 0]
  expect furniture.decode([]).is_empty()
}

test "a dangling escape or an unknown code is refused" {
  woods = table_of(["oak", "elm"])
  expect woods.decode([255]) fails :dangling_escape
  expect woods.decode([0, 255, 255, 255]) fails :dangling_escape
  expect woods.decode([1, 255, 2, 2]) fails :unknown_code(3)
  expect woods.decode([254]) fails :unknown_code(0)
}

test "decode_into appends, and adds nothing if it fails" {
  woods = table_of(["oak", "elm"])
  var out = "ash ".bytes.list()
  woods.decode_into([0], edit out)
  expect woods.decode_into([1, 255], edit out) fails :dangling_escape
  expect out == "ash oak".bytes
}

test "each code of the largest table decodes" {
  expect Table.of(full_symbols()).decode(List.filled_by(255, code => u8(code)))
    == full_symbols().flatten()
}
