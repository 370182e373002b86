// The tables, catalogues and helpers that several test files use. What the scripts need too is in
// test/support/, since a script can't import a .tests file.
import ./titlepack { Catalogue, Table }

pub fn symbols_of(texts: [Str]) -> List<List<u8>> { texts.map(text => text.bytes.list()) }

pub fn table_of(texts: [Str]) -> Table { Table.of(symbols_of(texts)) }

pub fn furniture() -> Table { table_of(["oak ", "chair", "table", "s"]) }

pub fn catalogue_of(titles: [Str], symbol_table: Table = furniture()) -> Catalogue {
  var catalogue = Catalogue.new(symbol_table)
  for title in titles { catalogue.add(title) }
  catalogue
}

pub fn four_lots() -> Catalogue { catalogue_of(["oak chair", "oak table", "oak chair", ""]) }

// Returns why a call was refused, or none if it wasn't.
pub fn refusal_of<T, E>(call: fn() -> T fails E) -> E? {
  _ = call() catch reason { return reason }
  none
}
