// Changes, saves and loads catalogues of a million lots, and gives one new symbols. It checks each
// answer and size, and prints how long each part took.
import random
import titlepack { Catalogue, Table }
import ../samples/made_up
import ./support/checks { confirm, timed }
import ./support/sizes { size_limit, size_of }

const lot_count = 1_000_000
const books = "A box of books"
const maps = "A box of maps"

fn main() {
  texts = made_up.titles(lot_count, 1)
  trained = Table.train(texts[..10_000].map(text => text.bytes))
  change_every_tenth(trained, texts)
  for shared_title in [books, ""] { change_every_lot(trained, shared_title) }
  change_a_huge_title(trained)
  teach_a_name(trained, texts)
}

fn change_every_tenth(trained: Table, texts: [Text]) {
  var catalogue = Catalogue.new(trained)
  for lot, text in texts {
    catalogue.add(if lot % 10 == 0 { books } else { text })
  }

  boxes = scattered().filter(lot => lot % 10 == 0)
  timed("change {boxes.size}", () => {
    for lot in boxes {
      if lot % 20 == 0 { catalogue.withdraw(lot) } else { catalogue.correct(lot, maps) }
    }
  })

  confirm_boxes(catalogue, texts)
  bytes = timed("save", () => catalogue.to_bytes())
  confirm_boxes(timed("load", () => Catalogue.from_bytes(bytes)), texts)
  confirm(size_of(catalogue) <= size_limit(catalogue), "old titles don't pile up")

  var limit = trained.to_bytes().size + 100
  for lot in 0..lot_count { limit += (catalogue.encoding(lot)?.size else 0) + 2 }
  confirm(bytes.size <= limit, "a saved catalogue is small")
}

fn confirm_boxes(catalogue: Catalogue, texts: [Text]) {
  timed("search 100,000 times for titles that no lot has now", () => {
    for _ in 0..50_000 {
      confirm(catalogue.find(books).is_empty() and catalogue.find("").is_empty(), "none is found")
    }
  })

  found = timed("search for the maps", () => catalogue.find(maps))
  confirm(found == List.filled_by(50_000, i => 10 + 20 * i), "the corrected lots are found")
  confirm(catalogue.count() == lot_count and catalogue.count_on_offer() == 950_000, "counts agree")
  for lot, text in texts {
    expected: Str? = if lot % 20 == 0 { none } else if lot % 10 == 0 { maps } else { text }
    confirm(catalogue.title(lot) == expected.map(title => title.bytes.list()), "a title is right")
  }
}

// Every lot starts with one title. An empty one leaves the least room for what changes add.
fn change_every_lot(trained: Table, title: Str) {
  var catalogue = Catalogue.new(trained)
  for _ in 0..lot_count { catalogue.add(title) }
  limit = size_limit(catalogue)
  lots = scattered()
  timed("correct {lot_count} that are all \"{title}\"", () => {
    for lot in lots {
      catalogue.correct(lot, title)
      confirm(size_of(catalogue) <= limit, "corrections don't pile up")
    }
  })

  confirm(catalogue.find(title) == lots.sorted(), "each lot is found once, in order")
  for part in lots.chunks(100_000) {
    for lot in part { catalogue.withdraw(lot) }
    confirm(size_of(catalogue) <= size_limit(catalogue), "withdrawn titles don't pile up")
  }

  confirm(catalogue.find(title).is_empty() and catalogue.count_on_offer() == 0, "none is left")
}

fn change_a_huge_title(trained: Table) {
  var rng = random.new(1), catalogue = Catalogue.new(trained)
  noise = rng.bytes(20_000_000)
  for _ in 0..100 { catalogue.add(books) }
  loaded = timed("correct, save and load 20 MB of noise", () => {
    catalogue.correct(3, noise)
    Catalogue.from_bytes(catalogue.to_bytes())
  })

  confirm(loaded.title(3) == some(noise) and loaded.find(noise) == [3], "a huge title is kept")
  confirm(loaded.find(books).size == 99, "so are the lots around it")
}

// Every hundredth lot has a name that the table has never seen, and some others are withdrawn.
fn teach_a_name(trained: Table, texts: [Text]) {
  name = "Zbigniew Przybyszewski-Wyczółkowski"
  titles =
    List.filled_by(lot_count, lot => if lot % 100 == 0 { "{name}: {lot}" } else { texts[lot] })
  var catalogue = Catalogue.new(Table.of(trained.symbols.first_items(240).list()))
  catalogue.add_all(titles.map(title => title.bytes))
  for lot in 7..lot_count by 1000 { catalogue.withdraw(lot) }

  size = catalogue.stored_size()
  for symbol in name.bytes.chunks(8) {
    _ = timed("add a symbol", () => catalogue.add_symbol(symbol))
  }

  confirm(catalogue.stored_size() < size - 10_000 * 20, "the lots with that name take less room")
  confirm(size_of(catalogue) <= size_limit(catalogue), "old encodings don't pile up")
  timed("search 10,000 times for that name", () => {
    for lot in 0..lot_count by 100 {
      confirm(catalogue.find(titles[lot]) == [lot], "a lot with a new symbol is found")
    }
  })

  for lot, title in titles {
    expected: [u8]? = if lot % 1000 == 7 { none } else { title.bytes }
    confirm(catalogue.title(lot) == expected.map(bytes => bytes.list()), "no lot has changed")
  }
}

fn scattered() -> List<Int> {
  var rng = random.new(2), lots = List.filled_by(lot_count, lot => lot)
  rng.shuffle(edit lots)
  lots
}
