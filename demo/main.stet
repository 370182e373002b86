// A small catalogue program. It packs some made-up titles, and reads and searches them.
import titlepack { Catalogue, Table }
import ../samples/made_up

fn main() {
  titles = made_up.titles(5000, 1)
  sample = titles[..500].map(title => title.bytes)
  var catalogue = Catalogue.new(Table.train(sample))
  for title in titles { catalogue.add(title) }
  Console.print("{titles.sum(title => title.size)} bytes are kept in {catalogue.stored_size()}")

  // A title doesn't have to be like any in the sample.
  wanted = "A pair of Regency mahogany globes, circa 1820"
  for title in [wanted, "Meteorite (Gibeon)"] {
    lot = catalogue.add(title)
    codes = catalogue.encoding(lot) else panic("the lot was just added")
    Console.print("lot {lot} takes {codes.size} bytes: {pieces(catalogue.symbol_table, codes)}")
  }

  Console.print("a search finds {catalogue.find(wanted)}")

  // Another program needs only the saved table and a title's own bytes.
  saved = catalogue.symbol_table.to_bytes()
  codes = catalogue.symbol_table.encode(wanted)
  title = Table.from_bytes(saved).decode(codes)
  Console.print("with a saved table of {saved.size} bytes: {title.utf8_lossy()}")
}

// Shows the symbols that an encoding uses. An escaped byte has a backslash before it.
fn pieces(symbol_table: Table, codes: [u8]) -> Text {
  var shown = List<Text>(), at = 0
  while at < codes.size {
    if symbol_table.symbols.get(codes[at]) is some(symbol) {
      shown.push(symbol.utf8_lossy())
      at += 1
    } else {
      shown.push(`\` + codes[at + 1..at + 2].utf8_lossy())
      at += 2
    }
  }

  shown.join("|")
}
