// Tests adding a symbol to a catalogue's table, through the calls that a user has.
import ./fixtures { catalogue_of, four_lots, symbols_of }
import ./titlepack { BadSymbol, Catalogue, Table }

fn with_elm() -> List<List<u8>> { symbols_of(["oak ", "chair", "table", "s", "elm "]) }

test "a new symbol takes the next code, and a title that's added uses it" {
  var catalogue = four_lots()
  expect catalogue.add_symbol("elm ") == 4 and catalogue.symbol_table.symbols == with_elm()
  expect catalogue.add("elm chairs") == 4
  expect catalogue.encoding(4) is some([4, 1, 3]) and catalogue.find("elm chairs") == [4]
  for lot, title in ["oak chair", "oak table", "oak chair", ""] {
    expect catalogue.title(lot) == some(title.bytes.list())
  }

  expect catalogue.find("oak chair") == [0, 2]
}

test "a withdrawn lot stays withdrawn, and corrected and reinstated titles use new symbols" {
  var catalogue = four_lots()
  catalogue.withdraw(2)
  expect catalogue.add_symbol("elm ") == 4 and catalogue.add_symbol("stool") == 5
  expect catalogue.is_withdrawn(2) and catalogue.count() == 4 and catalogue.count_on_offer() == 3

  catalogue.correct(1, "elm stools")
  expect catalogue.encoding(1) is some([4, 5, 3])

  catalogue.reinstate(2, "oak stool")
  expect catalogue.encoding(2) is some([0, 5]) and catalogue.find("oak stool") == [2]
}

test "a catalogue whose lots are all withdrawn takes a new symbol" {
  var catalogue = four_lots()
  for lot in 0..4 { catalogue.withdraw(lot) }
  expect catalogue.add_symbol("elm ") == 4
  expect catalogue.count() == 4 and catalogue.count_on_offer() == 0
  expect catalogue.to_bytes().size == 59

  catalogue.reinstate(3, "elm chairs")
  expect catalogue.encoding(3) is some([4, 1, 3]) and catalogue.find("elm chairs") == [3]
}

test "an earlier copy of the table is unchanged" {
  var catalogue = four_lots()
  earlier = catalogue.symbol_table
  catalogue.add_symbol("elm ")
  expect earlier.decode([0, 1, 3]) == "oak chairs".bytes
  expect catalogue.symbol_table.decode([0, 1, 3]) == "oak chairs".bytes
  expect catalogue.symbol_table.decode([4, 1]) == "elm chair".bytes
  expect earlier.symbols.size == 4
  expect earlier.decode([4, 1]) fails :unknown_code(0)
}

test "a refused symbol says why, and changes nothing" {
  var catalogue = four_lots()
  before = catalogue.to_bytes()
  expect catalogue.add_symbol("") fails :bad_size
  expect catalogue.add_symbol("mahogany ") fails :bad_size
  expect catalogue.add_symbol("chair") fails :already_in_table
  expect catalogue.to_bytes() == before

  expect catalogue.add_symbol("mahogany") == 4
  expect catalogue.add_symbol("mahogany") fails :already_in_table
}

test "a new symbol is saved and loaded" {
  var catalogue = four_lots()
  catalogue.withdraw(2)
  catalogue.add_symbol("elm ")
  catalogue.add("elm table")
  var loaded = Catalogue.from_bytes(catalogue.to_bytes())
  expect loaded.symbol_table.symbols == with_elm()
  expect loaded.is_withdrawn(2) and loaded.find("elm table") == [4]
  expect loaded.to_bytes() == catalogue.to_bytes()
  expect loaded.add_symbol("pine ") == 5
}

test "a full table is the first reason to refuse a symbol" {
  var catalogue = Catalogue.new(Table.of(List.filled_by(254, byte => [u8(byte)])))
  expect catalogue.add_symbol("oak ") == 254
  for symbol in ["elm ", "oak ", ""] { expect catalogue.add_symbol(symbol) fails :table_full }
}

test "an empty table can be given the escape's own byte" {
  var catalogue = Catalogue.new(Table.of([]))
  expect catalogue.add_symbol([255]) == 0 and catalogue.add([255, 97]) == 0
  expect catalogue.encoding(0) is some([0, 255, 97]) and catalogue.title(0) is some([255, 97])
}

test "lots that already had the new symbol use it, and are still found, saved and loaded" {
  // The larger catalogue has lots on both sides of the index's end.
  count = each(2, 40)
  var catalogue = catalogue_of(List.filled(count, "elm chair"))
  catalogue.correct(1, "elm table")
  earlier = (catalogue.encoding(0) else panic("lot 0 is on offer")).list()
  size = catalogue.stored_size()

  catalogue.add_symbol("elm ")
  expect catalogue.stored_size() < size
  expect catalogue.symbol_table.decode(earlier) == "elm chair".bytes
  catalogue.add("elm chair")
  if each(false, true) { catalogue = Catalogue.from_bytes(catalogue.to_bytes()) }
  expect catalogue.encoding(0) is some([4, 1]) and catalogue.encoding(1) is some([4, 2])
  expect catalogue.find("elm chair")
    == List.filled_by(count + 1, lot => lot).filter(lot => lot != 1)
  expect catalogue.find("elm table") == [1]
}

test "a new symbol that cuts across old ones can make an encoding longer" {
  var catalogue = four_lots()
  catalogue.add_symbol("oak cha")
  expect catalogue.encoding(0) is some([4, 255, 'i', 255, 'r'])
  expect catalogue.find("oak chair") == [0, 2]
}

test "the messages of refused symbols" {
  expect "{BadSymbol.table_full}" == "the table already has 255 symbols"
  expect "{BadSymbol.bad_size}" == "the symbol isn't 1 to 8 bytes long"
  expect "{BadSymbol.already_in_table}" == "the table already has the symbol"
}
