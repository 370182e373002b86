// Times the package on a million made-up titles, as an ordinary caller would use it.
//
//     stet build bench/main.stet -o tmp/bench && tmp/bench [PART…]
//
// Each part is repeated for two seconds. It prints its median and best times, and a number that
// depends on its answers, so that two builds can be compared.
import random
import titlepack { Catalogue, Table }
import ../samples/made_up

const lot_count = 1_000_000

fn main() {
  texts = made_up.titles(lot_count, 1)
  titles = texts.map(text => text.bytes)
  trained = Table.train(titles[..10_000])
  catalogue = packed(trained, titles)
  kept = "{catalogue.stored_size()}, and indexed in {catalogue.index_size()}"
  Console.print("{titles.sum(title => title.size)} bytes are kept in {kept}")

  var rng = random.new(2), scattered = List.filled_by(lot_count, lot => lot)
  in_order = copy scattered
  rng.shuffle(edit scattered)

  // One query in ten is for a title that isn't there.
  queries =
    List.filled_by(1000, i => concat([titles[scattered[i]], if i % 10 == 0 { "?" } else { "" }]))

  timed("train-sample", () => checksum(Table.train(titles[..10_000]).to_bytes()))
  timed("train-all", () => checksum(Table.train(titles).to_bytes()))
  timed("pack", () => packed(trained, titles).count())
  timed("pack-at-once", () => {
    var fresh = Catalogue.new(trained)
    fresh.add_all(titles)
    fresh.count()
  })

  timed(
    "encode-and-keep",
    () => titles.map(title => trained.encode(title)).sum(codes => codes.size),
  )
  timed("decode-in-order", () => decode_each(catalogue, in_order))
  timed("decode-scattered", () => decode_each(catalogue, scattered))
  timed("title-in-order", () => read_each(catalogue, in_order))
  timed("title-scattered", () => read_each(catalogue, scattered))
  timed("search", () => queries.sum(query => catalogue.find(query).sum()))

  // Each repeat changes another 100,000 lots, so some of them have to pack the catalogue again.
  var changed = copy catalogue, batch = 0
  timed("change", () => {
    for lot in scattered[100_000 * (batch % 10)..][..100_000] { changed.correct(lot, titles[lot]) }
    batch += 1
    changed.count_on_offer()
  })

  timed("search-changed", () => queries.sum(query => changed.find(query).sum()))
  timed("save", () => changed.to_bytes().size)
  saved = catalogue.to_bytes()
  timed("load", () => Catalogue.from_bytes(saved).count())

  // The copy is timed too, and takes a few milliseconds.
  roomy = packed(Table.of(trained.symbols.first_items(240).list()), titles)
  timed("add-symbol", () => {
    var taught = copy roomy
    taught.add_symbol("Zbigniew")
    taught.stored_size()
  })

  // These aren't typical, and are here to show if tuning has made them slower.
  noise = rng.bytes(2_000_000)
  timed("tiny", () => {
    checksum(packed(Table.train(titles[..3]), titles[..3]).title(2) else panic("a lot is missing"))
  })

  long_texts = texts.chunks(5).map(five => five.join("; "))
  long_lots = packed(trained, long_texts.map(text => text.bytes))
  timed("title-long", () => read_each(long_lots, in_order[..long_lots.count()]))
  timed("train-noise", () => checksum(Table.train([noise[..]]).to_bytes()))
  timed("pack-and-read-noise", () => read_each(packed(trained, [noise[..]]), [0]))
}

fn packed(symbol_table: Table, titles: [[u8]]) -> Catalogue {
  var catalogue = Catalogue.new(symbol_table)
  for title in titles { catalogue.add(title) }
  catalogue
}

// Decodes into one buffer.
fn decode_each(catalogue: Catalogue, lots: [Int]) -> Int {
  var title = List<u8>(), total = 0
  for lot in lots {
    title.clear()
    codes = catalogue.encoding(lot) else panic("a lot is missing")
    catalogue.symbol_table.decode_into(codes, edit title)
    total += title.size + Int(title.last() else 0)
  }

  total
}

// Gets a new list for each title.
fn read_each(catalogue: Catalogue, lots: [Int]) -> Int {
  lots.sum(lot => {
    title = catalogue.title(lot) else panic("a lot is missing")
    title.size + Int(title.last() else 0)
  })
}

fn checksum(bytes: [u8]) -> Int {
  var sum = 0
  for byte in bytes { sum = (31 * sum + byte) % 1_000_000_007 }
  sum
}

fn timed<E>(name: Str, work: fn() -> Int fails E) fails E {
  wanted = Env.args()
  if not wanted.is_empty() and not wanted.any(part => part == name) { return }

  var micros = List<Int>(), answer = 0
  began = Clock.monotonic()
  while Clock.monotonic() - began < 2s {
    start = Clock.monotonic()
    answer = work()
    micros.push((Clock.monotonic() - start).micros())
  }

  micros.sort()
  Console.print("{name}: {ms(micros[micros.size / 2])}, at best {ms(micros[0])} (answer {answer})")
}

fn ms(micros: Int) -> Text { "{(F64(micros) / 1000.0).to_fixed(3)} ms" }
