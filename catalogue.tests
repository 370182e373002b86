import ./fixtures { table_of }
import ./lots { suggestions, unindexed_count }
import ./runs { run_size }

fn oak_boxes() -> Table { table_of(["oak", "oak box", " ", "box"]) }

test "titles are read and found one at a time" {
  var catalogue = Catalogue.new(oak_boxes())
  expect catalogue.count() == 0 and catalogue.find("").is_empty()

  for lot, title in ["oak box", "oak", "", "elm", "oak box"] { expect catalogue.add(title) == lot }
  expect catalogue.title(3) == some("elm".bytes.list())
  expect catalogue.encoding(4) is some([1])
  expect catalogue.find("oak box") == [0, 4]
  expect catalogue.find("") == [2]
  expect catalogue.find("Oak").is_empty()
  expect catalogue.stored_size() == 9 + 2 * 6 + 8
}

test "a lot that isn't there has no title" {
  var catalogue = Catalogue.new(oak_boxes())
  catalogue.add("oak")
  lot = each(-1, 1, Int.min_value(), Int.max_value())
  expect catalogue.title(lot) is none and catalogue.encoding(lot) is none
}

test "a search doesn't match part of a title, or the end of one and the start of the next" {
  var catalogue = Catalogue.new(oak_boxes())
  for title in ["box", "oak", "boxoak!"] { catalogue.add(title) }
  expect catalogue.find("boxoak").is_empty()
}

// The escaped bytes 0 and 255 look like a code and an escape.
type Scrap = oak | space | box | zero | escape

fn spell(scraps: [Scrap]) -> List<u8> {
  scraps.flat_map(scrap => match scrap {
    :oak | :box => scrap.name.bytes.list()
    :space => [' ']
    :zero => [0]
    :escape => [255]
  })
}

test "a catalogue behaves like a list of titles" (added: List<List<Scrap>>, query: List<Scrap>) {
  set_time_limit(120s)
  titles = added.map(scraps => spell(scraps))
  var catalogue = Catalogue.new(oak_boxes())
  for title in titles { catalogue.add(title) }

  expect catalogue.count() == titles.size
  for lot, title in titles { expect catalogue.title(lot) == some(title) }
  for wanted in titles.first_items(5) + [spell(query)] {
    lots = List.filled_by(titles.size, lot => lot)
    expect catalogue.find(wanted) == lots.filter(lot => titles[lot] == wanted)
  }
}

test "a search finds lots in order, whether or not they've been indexed yet" {
  set_time_limit(120s)
  var catalogue = Catalogue.new(oak_boxes())
  for count in 1..=300 {
    catalogue.add("oak {(count - 1) % 5}")
    expect catalogue.find("oak 3") == List.filled_by(count, lot => lot).filter(lot => lot % 5 == 3)
    expect catalogue.find("oak 5").is_empty()
  }
}

test "the lots around a very long title are read and found" {
  set_time_limit(120s)
  var catalogue = Catalogue.new(oak_boxes())
  titles = List.filled_by(70, lot => if lot == 3 { "x".repeat(40_000) } else { "oak {lot}" })
  for title in titles { catalogue.add(title) }
  for lot, title in titles {
    expect catalogue.title(lot) == some(title.bytes.list()) and catalogue.find(title) == [lot]
  }
}

test "titles on both sides of the longest that's encoded in place are kept alike" {
  set_time_limit(120s)
  long = "mahogany".repeat(8192)
  titles = [long, long + "x"]
  var one_by_one = Catalogue.new(table_of(["mahogany"]))
  var at_once = copy one_by_one
  for title in titles { one_by_one.add(title) }
  at_once.add_all(titles.map(title => title.bytes))

  zeros = List.filled(8192, u8(0))
  for catalogue in [one_by_one, at_once] {
    expect catalogue.encoding(0) == some(zeros)
      and catalogue.encoding(1) == some(zeros + [255, 120])
    expect catalogue.find(titles[0]) == [0] and catalogue.find(titles[1]) == [1]
    expect catalogue.stored_size() == 16_400 and catalogue.to_bytes().size == 16_430
  }

  expect at_once.to_bytes() == one_by_one.to_bytes()

  // A batch is indexed at once, but single lots wait until there are enough of them.
  expect at_once.index_size() == 12 and one_by_one.index_size() == 0
}

test "adding titles all at once is the same as adding them one by one" {
  set_time_limit(120s)
  texts = List.filled_by(each(0, 1, run_size, 2 * run_size + 1), lot => "oak {lot % 700}")
  var one_by_one = Catalogue.new(oak_boxes()), at_once = Catalogue.new(oak_boxes())
  for title in ["box"] + texts + ["oak 0"] { one_by_one.add(title) }
  at_once.add("box")
  at_once.add_all(texts.map(text => text.bytes))
  at_once.add("oak 0")

  expect at_once.count() == one_by_one.count()
  for lot in 0..at_once.count() { expect at_once.encoding(lot) == one_by_one.encoding(lot) }
  for query in ["box", "oak 0", "oak 699"] { expect at_once.find(query) == one_by_one.find(query) }
}

test "a search leaves out other titles of the same size that the index suggests" {
  set_time_limit(120s)
  titles = List.filled_by(1024, lot => "oak {1000 + lot}")
  var catalogue = Catalogue.new(oak_boxes()), suggested = 0
  for title in titles { catalogue.add(title) }
  for lot, title in titles {
    expect catalogue.find(title) == [lot]
    suggested += suggestions(catalogue.lots, catalogue.symbol_table.encode(title)).size
  }

  // Without a wrong suggestion, this test would show nothing.
  expect suggested > titles.size
}

// The proofs would still hold if a search had to read every lot.
test "a search has few lots to compare, however they were added" {
  set_time_limit(120s)
  titles = List.filled_by(1000, lot => "oak {lot}")
  var catalogue = Catalogue.new(oak_boxes())
  if each(false, true) {
    catalogue.add_all(titles.map(title => title.bytes))
  } else {
    for title in titles { catalogue.add(title) }
  }

  expect unindexed_count(catalogue.lots) < 32

  // A chain has about four other lots, and one in 256 has the same tag. That makes some 16 in all.
  encodings = titles.map(title => catalogue.symbol_table.encode(title))
  expect encodings.sum(codes => suggestions(catalogue.lots, codes).size - 1) < 40
}

test "the sizes of a catalogue, worked by hand" {
  set_time_limit(120s)
  var catalogue = Catalogue.new(oak_boxes())
  expect catalogue.index_size() == 0

  // These have 65 bounds in two groups, and a link for each lot and each of 16 slots.
  for _ in 0..64 { catalogue.add("oak") }
  expect catalogue.stored_size() == 64 + 2 * 65 + 8 * 2
  expect catalogue.index_size() == 4 * (64 + 16)

  // One more lot makes the slots grow. It's escaped throughout, and ends at a far offset.
  catalogue.add_all(["x".repeat(40_000).bytes])
  expect catalogue.stored_size() == 64 + 80_000 + 2 * 66 + 8 * 2 + 16
  expect catalogue.index_size() == 4 * (65 + 64)
}

test "the sizes of a changed catalogue, worked by hand" {
  var catalogue = Catalogue.new(oak_boxes())
  for _ in 0..64 { catalogue.add("oak") }
  (stored, indexed) = (catalogue.stored_size(), catalogue.index_size())

  // The first change gives each lot a back link. This one also makes a patch of six bytes.
  catalogue.correct(5, "elm")
  expect catalogue.stored_size() == stored + 6 + 40 and catalogue.index_size() == indexed + 4 * 64

  // Withdrawals take a word for each 64 lots.
  catalogue.withdraw(63)
  expect catalogue.stored_size() == stored + 6 + 40 + 8

  loaded = Catalogue.from_bytes(catalogue.to_bytes())
  expect loaded.stored_size() == stored - 2 + 6 + 8 and loaded.index_size() == indexed
}

// The proofs would still hold if a search had to step over every lot that ever had its title.
test "the index forgets a changed lot's old title, and never suggests a withdrawn lot" {
  set_time_limit(120s)
  var catalogue = Catalogue.new(oak_boxes())
  for _ in 0..64 { catalogue.add("oak") }
  for lot in 0..64 {
    if lot % 2 == 0 { catalogue.withdraw(lot) } else { catalogue.correct(lot, "box") }
  }

  // Adding this many makes the slots grow.
  for _ in 0..each(0, 32) { catalogue.add("box") }
  if each(false, true) { catalogue = Catalogue.from_bytes(catalogue.to_bytes()) }
  expect unindexed_count(catalogue.lots) == 0
  for title in ["oak", ""] {
    expect suggestions(catalogue.lots, catalogue.symbol_table.encode(title)).is_empty()
  }
}
