import sim
import ./fixtures { table_of }
import ./plain { plain_decode, plain_encode }
import ./samples/made_up

// The largest table that there can be.
fn full_symbols() -> List<List<u8>> { List.filled_by(255, i => concat(["symbol ", [u8(i)]])) }

test "symbols that don't make a table are refused" {
  expect table_of(["oak", ""]) fails :bad_symbol_size(1)
  expect table_of(["mahogany "]) fails :bad_symbol_size(0)
  expect table_of(["oak", "elm", "oak"]) fails :repeated_symbol(2)
  expect Table.of(full_symbols() + [['x']]) fails :too_many_symbols
}

test "symbols with several faults are refused for their count, and then for the first bad one" {
  expect table_of(["oak", "oak", ""]) fails :repeated_symbol(1)
  expect table_of(["oak", "", "oak"]) fails :bad_symbol_size(1)
  expect table_of(List.filled(256, "")) fails :too_many_symbols
}

test "a saved table, worked by hand" {
  saved_bytes = concat(["TPK1", [2, 3], "oak", [1], " "])
  expect table_of(["oak", " "]).to_bytes() == saved_bytes
  expect Table.from_bytes(saved_bytes).symbols == table_of(["oak", " "]).symbols
}

test "the smallest and largest tables load as they were saved" {
  expect Table.from_bytes(table_of([]).to_bytes()).symbols.is_empty()

  largest = Table.of(full_symbols()).to_bytes()
  expect largest.size == 2300
  expect Table.from_bytes(largest).symbols == full_symbols()
}

test "a saved table that's cut short anywhere is refused" {
  bytes = table_of(["mahogany", "oak", " "]).to_bytes()
  expect Table.from_bytes(bytes[..each(0..bytes.size)]) fails :truncated
}

test "a malformed saved table is refused" {
  expect Table.from_bytes(concat(["TPK2", [0]])) fails :bad_signature
  expect Table.from_bytes(concat(["TPK1", [0, 0]])) fails :trailing_bytes
  expect Table.from_bytes(concat(["TPK1", [1, 0]])) fails :bad_symbol_size(0)
  expect Table.from_bytes(concat(["TPK1", [1, 9], "mahogany "])) fails :bad_symbol_size(0)
  expect Table.from_bytes(concat(["TPK1", [2, 1], "a", [1], "a"])) fails :repeated_symbol(1)
}

test "a saved table's layout is checked before its symbols" {
  expect Table.from_bytes("XYZ") fails :truncated
  expect Table.from_bytes("XYZ1") fails :bad_signature
  expect Table.from_bytes(concat(["TPK1", [2, 1, 97, 1, 97, 0]])) fails :trailing_bytes
  expect Table.from_bytes(concat(["TPK1", [2, 0, 1]])) fails :truncated
}

test "any saved table loads without a panic, however its symbols overlap" (count: u8, kinds: u8) {
  set_time_limit(120s)
  byte_count = 1 + Int(kinds) / sim.one_of([1, 64])
  drawn = List.filled_by(count, _ => {
    List.filled_by(sim.one_of([1 + Sim.below(8), 8]), _ => u8(Sim.below(byte_count)))
  })

  symbols = Set.of(drawn).keys()
  entries = symbols.flat_map(symbol => concat([[u8(symbol.size)], symbol]))
  loaded = Table.from_bytes(concat(["TPK1", [u8(symbols.size)], entries]))
  expect loaded.symbols == symbols
  expect_exact(loaded, symbols.first_items(12).flat_map(symbol => symbol[Sim.below(2)..].list()))
}

test "decoding, worked by hand" {
  furniture = table_of(["mahogany", " ", "pair of"])
  expect furniture.decode([2, 1, 0, 255, '!']) == "pair of mahogany!".bytes
  expect furniture.decode([255, 255, 255, 0]) == [255, 0]
  expect furniture.decode([]).is_empty()
}

test "a dangling escape or an unknown code is refused" {
  woods = table_of(["oak", "elm"])
  expect woods.decode([255]) fails :dangling_escape
  expect woods.decode([0, 255, 255, 255]) fails :dangling_escape
  expect woods.decode([1, 255, 2, 2]) fails :unknown_code(3)
  expect woods.decode([254]) fails :unknown_code(0)
}

test "decode_into appends, and adds nothing if it fails" {
  woods = table_of(["oak", "elm"])
  var out = "ash ".bytes.list()
  woods.decode_into([0], edit out)
  expect woods.decode_into([1, 255], edit out) fails :dangling_escape
  expect out == "ash oak".bytes
}

test "each code of the largest table decodes" {
  expect Table.of(full_symbols()).decode(List.filled_by(255, code => u8(code)))
    == full_symbols().flatten()
}

test "encoding, worked by hand" {
  furniture = table_of(["mahogany", " ", "pair of", "pair", "pa", "p"])
  expect furniture.encode("pair of mahogany!") == [2, 1, 0, 255, '!']
  expect furniture.encode("pair o") == [3, 1, 255, 'o']
  expect furniture.encode("pap") == [4, 5]
  expect furniture.encode([255]) == [255, 255]
  expect furniture.encode("").is_empty()
}

test "the longest match is taken, even where a shorter one would end up smaller" {
  expect table_of(["a", "ab", "bcd"]).encode("abcd") == [1, 255, 'c', 255, 'd']
}

test "the padding after a title never matches a symbol's zeros" {
  zeros = Table.of(List.filled_by(7, i => concat(["a", List.filled(i + 1, u8(0))])))
  expect zeros.encode("a") == [255, 'a']
  for count in 1..=7 {
    expect zeros.encode(concat(["a", List.filled(count, u8(0))])) == [u8(count - 1)]
  }
}

test "encode_into appends" {
  var out: List<u8> = [9]
  table_of(["oak"]).encode_into("oak", edit out)
  expect out == [9, 0]
}

fn expect_exact(symbol_table: Table, title: [u8]) {
  codes = symbol_table.encode(title)
  expect codes == plain_encode(symbol_table.symbols, title)
  expect symbol_table.decode(codes) == title
}

// With so few bytes, symbols overlap and share prefixes. 0 is also the padding, and 255 the escape.
const awkward_bytes: [u8; 3] = [0, 'a', 255]

fn awkward_text(size: Int) -> List<u8> { List.filled_by(size, _ => awkward_bytes[Sim.below(3)]) }

test "crowded tables encode as the plain version does, and decode exactly" (count: u8) {
  set_time_limit(120s)
  symbols = Set.of(List.filled_by(count, _ => awkward_text(1 + Sim.below(8)))).keys()
  crowded = Table.of(symbols)
  for size in [1, 2, 7, 8, 9, 19, 20, 21, 24, 75] { expect_exact(crowded, awkward_text(size)) }
}

test "any bytes decode exactly, under a table of their own scraps" (
  title: List<u8>,
  scraps: List<(u8, u8)>,
) {
  set_time_limit(120s)
  pieces = scraps.first_items(255).map(((at, size)) => {
    title[Int(at) % (title.size + 1)..].first_items(1 + size % 8).list()
  })

  expect_exact(Table.of(Set.of(pieces.filter(piece => not piece.is_empty())).keys()), title)
}

test "lot titles encode as the plain version does" {
  set_time_limit(120s)
  texts = made_up.titles(300, 1)
  trained = Table.train(texts[..200].map(text => text.bytes))
  for text in texts[200..] { expect_exact(trained, text) }
}

test "every symbol is found when all of them start alike" {
  largest = Table.of(full_symbols())
  for code, symbol in full_symbols() { expect largest.encode(symbol) == [u8(code)] }
}

test "any codes are decoded or refused as the plain version does" (picks: List<u8>) {
  // Most picks become a known code or an escape, so that long valid runs are common.
  codes = picks.map(pick => if pick < 250 { [u8(0), 1, 2, 255][pick % 4] } else { pick })
  woods = table_of(["mahogany", "oak", " "])
  if plain_decode(woods.symbols, codes) is some(title) {
    expect woods.decode(codes) == title
  } else {
    expect woods.decode(codes) fails _
  }
}

test "titles of every size decode, on both sides of where the quick way gives up" {
  set_time_limit(120s)
  woods = table_of(["mahogany", "o"])
  ending: List<u8> = each([], [255, 'x'], [255, 255], [255, 255, 0], [255], [255, 255, 255], [2])
  for size in 0..140 {
    for lead in [
      List.filled(size, u8(1)),
      List.filled(size / 8, u8(0)) + List.filled(size % 8, 1),
    ] {
      codes = lead + ending
      var out = "ash".bytes.list()
      if plain_decode(woods.symbols, codes) is some(title) {
        woods.decode_into(codes, edit out)
        expect woods.decode(codes) == title and out == concat(["ash", title])
      } else {
        expect woods.decode(codes) fails _
        expect woods.decode_into(codes, edit out) fails _
        expect out == "ash".bytes
      }
    }
  }
}

test "every short run of codes and escapes is decoded or refused as the plain version does" {
  set_time_limit(120s)
  woods = table_of(["oak"])
  size = each(0..8)
  for number in 0..3.pow(size) {
    codes = List.filled_by(size, at => [u8(0), 7, 255][number / 3.pow(at) % 3])
    if plain_decode(woods.symbols, codes) is some(title) {
      expect woods.decode(codes) == title
    } else {
      expect woods.decode(codes) fails _
    }
  }
}

test "a refusal's message says what's wrong, and where" {
  expect "{BadTable.too_many_symbols}" == "a table can't have more than 255 symbols"
  expect "{BadTable.bad_symbol_size(3)}" == "symbol 3 isn't 1 to 8 bytes long"
  expect "{BadTable.repeated_symbol(4)}" == "symbol 4 is the same as an earlier one"
  expect "{BadTable.bad_signature}".starts_with("this isn't a saved table")
  expect "{BadTable.truncated}" == "the saved table is incomplete"
  expect "{BadTable.trailing_bytes}" == "there's more data after the saved table"
  expect "{BadEncoding.dangling_escape}".starts_with("the encoding ends in an escape")
  expect "{BadEncoding.unknown_code(5)}" == "the code at byte 5 of the encoding isn't in the table"
}
