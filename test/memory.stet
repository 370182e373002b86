// Checks that a catalogue holds at most twice what it reports, plus its table and a megabyte. That
// takes catalogues so large that the megabyte can't hide anything.
import random
import titlepack { Catalogue, Table }
import ./support/checks { confirm, timed }
import ./support/sizes { Measured, counting_memory, measure, memory_left, size_of }

const word = "mahogany"

fn main() {
  add_a_huge_title()
  add_lots_after_changes()
  add_long_titles()
  add_short_titles_after_long_ones()
  for seed in 0..40 { counting_memory(() => follow_a_drawn_history(seed)) }
}

fn add_a_huge_title() {
  huge = word.repeat(2_500_000)
  for catalogue in [
    measured("a huge title", (edit fresh) => { fresh.add(huge) }),
    measured("a huge title in a batch, and a symbol", (edit fresh) => {
      fresh.add_all([huge.bytes])
      fresh.add_symbol("oak")
    }),
    measured("a huge correction, and a symbol", (edit fresh) => {
      fresh.correct(fresh.add("oak"), huge)
      fresh.add_symbol("oak")
    }),
  ] {
    confirm(2_500_000 <= size_of(catalogue) < 2_501_000, "spare capacity isn't reported")
    confirm(catalogue.title(0) == some(huge.bytes.list()), "the huge title reads back")
    confirm(catalogue.find(huge) == [0], "the huge title is found")
  }
}

// The last few lots make the index's slots grow.
fn add_lots_after_changes() {
  lot_count = 1_048_608
  catalogue = measured("lots that are added after changes", (edit fresh) => {
    for count in [1_000_000, 1000] {
      for _ in 0..count { fresh.add(word) }
      fresh.correct(0, word)
    }

    while fresh.count() < lot_count { fresh.add(word) }
  })

  confirm(11_600_000 < size_of(catalogue) < 11_700_000, "spare capacity isn't reported")
  confirm(catalogue.find(word) == List.filled_by(lot_count, lot => lot), "every lot is found")
}

fn add_long_titles() {
  long = word.repeat(12_500)

  // It should take about half a second. The limit leaves room for a slow machine.
  catalogue = timed("add long titles", limit: 5s, () => {
    measured("2,000 long titles", (edit fresh) => {
      for _ in 0..2000 { fresh.add(long) }
    })
  })

  confirm(25_000_000 <= size_of(catalogue) < 25_100_000, "spare capacity isn't reported")

  var at_once = empty_catalogue()
  at_once.add_all(List.filled(2000, long.bytes))
  confirm(at_once.stored_size() == catalogue.stored_size(), "a batch reports the same size")
  confirm(at_once.to_bytes() == catalogue.to_bytes(), "a batch gives the same lots")
}

// Lots that follow a long title have larger bounds. A copy has no spare capacity, so the next lots
// double all of its lists at once.
fn add_short_titles_after_long_ones() {
  long = "x".repeat(33_000)
  _ = measured("short titles after long ones", (edit fresh) => {
    for lot in 0..67_000 {
      fresh.add(if lot % 64 == 0 { long[..] } else { word })
    }

    fresh = copy fresh
    for _ in 0..32 { fresh.add(word) }
  })
}

type Step = add | add_all | correct | withdraw | add_symbol | take_copy | save_and_load

// Each step makes one kind of call, for anything from one huge title to many tiny ones. The limit
// is checked after every call.
fn follow_a_drawn_history(seed: Int) {
  var rng = random.new(seed)
  texts = [word, "x", "mahogany, oak "].map(scrap => scrap.repeat((1 << 22) / scrap.size + 1))
  before = memory_left()
  var catalogue = empty_catalogue()
  for _ in 0..12 {
    step = Step.all[rng.below(Step.all.size)]
    size = (1 << rng.below(23)) - rng.below(2)
    title = texts[rng.below(texts.size)].bytes[..size]
    count = 1 + rng.below((1 << 22) / (size + 16) + 1)
    calls = if step is :add | :correct | :withdraw { count } else { 1 }
    for _ in 0..calls {
      lot = rng.below(catalogue.count() + 1)
      match step {
        :add => catalogue.add(title)
        :add_all => catalogue.add_all(List.filled(count, title))
        :correct if catalogue.is_withdrawn(lot) => catalogue.reinstate(lot, title)
        :correct => catalogue.correct(lot, title) catch :no_such_lot {}
        :withdraw => catalogue.withdraw(lot) catch :no_such_lot | :withdrawn {}
        :add_symbol => catalogue.add_symbol(rng.bytes(8))
        :take_copy => catalogue = copy catalogue
        :save_and_load => catalogue = Catalogue.from_bytes(catalogue.to_bytes())
      }

      held = before - memory_left()
      if held > limit_of(catalogue) {
        panic("history {seed} reports {size_of(catalogue)} after {step.name}, and holds {held}")
      }
    }
  }
}

// Fills a new catalogue, and checks how much memory it then holds.
fn measured<E>(name: Str, fill: concurrent fn(edit Catalogue) fails E) -> Catalogue {
  Measured { held, value: catalogue } = measure(() => {
    var fresh = empty_catalogue()
    fill(edit fresh) catch _ { panic("a change was refused") }
    fresh
  })

  Console.print("{name}: reports {size_of(catalogue)}, and holds {held}")
  confirm(held <= limit_of(catalogue), "no memory is hidden")
  catalogue
}

fn empty_catalogue() -> Catalogue { Catalogue.new(Table.of([word.bytes.list()])) }

// memory.tests checks this. Here the count can include some 90 KB of the runtime's own.
const table_size = 200_000

fn limit_of(catalogue: Catalogue) -> Int { 2 * size_of(catalogue) + table_size + 1_000_000 }
