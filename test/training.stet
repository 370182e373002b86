// Trains on 10,000 made-up Chinese titles, which need many rounds. It checks the size of their
// encodings after 8 rounds, after 16, and with the default.
import titlepack { Table }
import ./support/checks { confirm }

fn main() {
  var draws = Draws {}
  words = List.filled_by(200, _ => "{draws.character()}{draws.character()}")
  titles = draws.titles(words, 6)
  sample = titles.map(title => title.bytes)
  confirm(titles[0] == "郴懁箨踦灳訢撛巾鑖欥褪挌", "the first title is the expected one")

  confirm_size(Table.train(sample, 8), titles, 93_705)
  confirm_size(Table.train(sample, 16), titles, 64_703)
  confirm_size(Table.train(sample), titles, 64_703)
}

// Lehmer's generator, which is easy to repeat in any language.
type Draws { last: Int = 1 }

fn Draws.below(edit self, limit: Int) -> Int {
  @last = 48_271 * @last % 2_147_483_647
  @last % limit
}

fn Draws.character(edit self) -> Char {
  Char.of(u32(0x4e00 + @below(20_000))) else panic("these are all characters")
}

fn Draws.titles(edit self, words: [Text], word_count: Size) -> List<Text> {
  List.filled_by(
    10_000,
    _ => List.filled_by(word_count, _ => words[@below(words.size)][..]).join(""),
  )
}

fn confirm_size(symbol_table: Table, titles: [Text], expected: Int) {
  size = titles.sum(title => symbol_table.encode(title).size)
  Console.print("the encodings take {size} bytes, and should take {expected}")
  confirm(size == expected, "the table is the expected one")
}
