import random
import sim
import ./plain { plain_learn_symbols }
import ./samples/made_up
import ./titlepack { Table }

fn trained_on(titles: [Text]) -> Table { Table.train(titles.map(title => title.bytes)) }

test "each round can double a symbol, until a common word is one byte" {
  for rounds, size in [16, 4, 2, 1, 1] {
    expect Table.train(["mahogany".bytes], rounds).encode("mahogany").size == size
  }
}

test "spare codes go to the sample's single bytes" {
  expect trained_on(["mahogany"]).encode("hay").size == 3
}

test "an empty sample gives a table that escapes everything" {
  expect trained_on([]).encode("ab") == [255, 'a', 255, 'b']
  expect trained_on(["", ""]).symbols.is_empty()
}

// They shrink to 40.65%. The bound has to be close, since just three rounds already give 45%.
test "titles that weren't in the sample shrink to under 41%" {
  set_time_limit(120s)
  trained = trained_on(made_up.titles(500, 1))
  unseen = made_up.titles(100, 2)
  expect trained.symbols.size == 255
  expect 100 * unseen.sum(title => trained.encode(title).size)
    < 41 * unseen.sum(title => title.size)

  for title in unseen + ["", "漆器の箱 🏺", "ZZZ\n\t"] {
    expect trained.decode(trained.encode(title)) == title.bytes
  }
}

test "noise has more candidates than codes, and still gives a table" {
  set_time_limit(120s)
  var rng = random.new(1)
  noise = rng.bytes(3000)
  trained = Table.train([noise[..]], 3)
  expect trained.symbols.size == 255
  expect trained.decode(trained.encode(noise[..200])) == noise[..200]
}

test "any sample gives a table that decodes it exactly" (sample: List<List<u8>>) {
  set_time_limit(120s)
  trained = Table.train(sample.map(title => title[..]), 4)
  for title in sample { expect trained.decode(trained.encode(title)) == title }
}

test "lot titles give the table that plain training does" {
  set_time_limit(120s)
  texts = made_up.titles(250, 1)
  sample = texts.map(text => text.bytes)
  expect learn_symbols(sample, 8) == plain_learn_symbols(sample, 8)
}

test "samples full of ties give the table that plain training does" (count: u8, rounds: u8) {
  set_time_limit(120s)
  titles = List.filled_by(count % 16, _ => {
    List.filled_by(Sim.below(40), _ => sim.one_of([u8(0), 'a', 'b', 255]))
  })

  sample = titles.map(title => title[..])
  expect learn_symbols(sample, rounds % 10) == plain_learn_symbols(sample, rounds % 10)
}

test "a sample that's counted in several parts gives the table that plain training does" {
  set_time_limit(120s)

  // Each half has words of its own, so the table changes if either is left out.
  texts = List.filled_by(1301, at => (if at < 650 { "oak " } else { "elm." }).repeat(24 + at % 3))
  sample = texts.map(text => text.bytes)
  expect split(sample).size == 2
  expect learn_symbols(sample, 3) == plain_learn_symbols(sample, 3)
}

// Long words of many different bytes fill the table, leave bytes escaped, and give the scanner
// many states. No proof says that it has room for those.
test "samples of long words in a wide alphabet give the table that plain training does" (
  seed: u16,
) {
  set_time_limit(120s)
  var rng = random.new(seed)
  byte_count = sim.one_of([256, 255, 100])
  words =
    List.filled_by(sim.one_of([20, 260]), _ => List.filled_by(8, _ => u8(rng.below(byte_count))))
  sample = (words + words.first_items(60)).map(word => word[..])
  expect learn_symbols(sample, 5) == plain_learn_symbols(sample, 5)
}
