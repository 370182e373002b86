// Trains, packs, reads and searches a million made-up titles, checks each answer, and prints how
// long each part took. It then tries one very long title that's like none of them.
import crc
import random
import titlepack { Catalogue, Table }
import ../samples/made_up
import ./support/checks { confirm, timed }

const lot_count = 1_000_000
const sample_size = 10_000

fn main() {
  texts = made_up.titles(lot_count, 1)
  titles = texts.map(text => text.bytes)
  plain_size = titles.sum(title => title.size)
  confirm(crc.crc32(0, texts.join("\n")) == 0x5b2c_951e, "the benchmark's titles haven't changed")

  trained = timed("train on {sample_size}", () => Table.train(titles[..sample_size]))
  var catalogue = Catalogue.new(trained)
  timed("pack {lot_count}", () => {
    for title in titles { catalogue.add(title) }
  })

  Console.print("{plain_size} bytes are kept in {catalogue.stored_size()}")
  Console.print("the index takes {catalogue.index_size()} more")

  // It's 43.5%. The bound has to be close, since just four rounds already give 46%.
  confirm(100 * catalogue.stored_size() < 44 * plain_size, "the catalogue is under 44% of the size")
  confirm(catalogue.index_size() < 6 * lot_count, "the index takes under six bytes a lot")

  var buffer = List<u8>()
  timed("decode and compare {lot_count}", () => {
    for lot, title in titles {
      buffer.clear()
      trained.decode_into(catalogue.encoding(lot) else panic("a lot is missing"), edit buffer)
      confirm(buffer == title, "a title decodes exactly")
    }
  })

  queries = ["A mahogany side table".bytes, "Meteorite".bytes].list() + titles[..9]
  found = timed("search 11 times", () => queries.map(query => catalogue.find(query)))
  expected = timed("search plain titles 11 times", () => queries.map(query => scan(titles, query)))
  confirm(found == expected, "a search finds exactly the equal titles")
  confirm(found[0].size > 1, "one of those titles is shared by several lots")

  var at_once = Catalogue.new(trained)
  timed("pack {lot_count} at once", () => at_once.add_all(titles))
  confirm(at_once.count() == lot_count, "packing at once adds every title")
  for lot in 0..lot_count {
    confirm(at_once.encoding(lot) == catalogue.encoding(lot), "packing at once gives the same lots")
  }

  confirm(queries.map(query => at_once.find(query)) == expected, "those lots are found too")

  thorough = timed("train on all {lot_count}", limit: 60s, () => Table.train(titles))
  confirm(titles.all(title => thorough.decode(thorough.encode(title)) == title), "that table works")

  var rng = random.new(1)
  noise = rng.bytes(20_000_000)
  timed("pack and read 20 MB of noise", () => {
    confirm(catalogue.title(catalogue.add(noise)) == some(noise), "a long title decodes exactly")
  })
}

fn scan(titles: [[u8]], query: [u8]) -> List<Int> {
  var lots_found = List<Int>()
  for lot, title in titles {
    if title == query { lots_found.push(lot) }
  }

  lots_found
}
