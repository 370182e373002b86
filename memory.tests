// Tests how much memory the calls take, which no claim says anything about.
import random
import sim
import ./fixtures { symbols_of, table_of }
import ./index { Index }
import ./offsets { Offsets }
import ./runs { encoded }
import ./samples/made_up
import ./store { Store }
import ./test/support/sizes { measure }
import ./titlepack { Catalogue, Table }

test "lot titles take less memory to keep once they're encoded" {
  set_time_limit(120s)
  texts = made_up.titles(300, 1)
  trained = Table.train(texts[..200].map(text => text.bytes))
  unseen = texts[200..]
  expect measure(() => unseen.map(text => trained.encode(text))).held
    < measure(() => unseen.map(text => copy text.bytes)).held
}

fn woods() -> Table { table_of(["mahogany", "oak", " "]) }

// A title that `woods` shrinks eight times, or doubles, or anything between.
fn drawn_title(scrap_count: Int) -> List<u8> {
  scraps = symbols_of(["mahogany", "oak", " ", "x"]) + [[255]]
  kinds = List.filled_by(1 + Sim.below(3), _ => sim.one_of(scraps))
  List.filled_by(scrap_count, at => kinds[at % kinds.size]).flatten()
}

test "any encoding takes no more memory to keep than its bytes do" (scrap_count: u8) {
  set_time_limit(120s)
  (symbol_table, title) = (woods(), drawn_title(scrap_count))
  codes = symbol_table.encode(title)
  expect measure(() => symbol_table.encode(title)).held <= measure(() => copy codes).held
}

test "a long title that's all escapes doesn't hold many times its size once it's decoded" {
  set_time_limit(120s)
  symbol_table = woods()
  codes = symbol_table.encode("x".repeat(10_000))
  expect measure(() => symbol_table.decode(codes)).held < 30_000
}

test "codes that are refused at their first byte take no memory for the rest" {
  (symbol_table, codes) = (woods(), List.filled(100_000, u8(254)))
  allocated =
    sim.bytes_allocated(() => { expect symbol_table.decode(codes) fails :unknown_code(0) })
  expect allocated < 1000
}

// A list that grows by doubling holds up to twice its size, and has asked for twice that in all.
test "decoding takes memory for the bytes that it gives, and no more" (
  scrap_count: u8,
  bad_count: u8,
) {
  set_time_limit(120s)
  (symbol_table, title) = (woods(), drawn_title(scrap_count))
  codes = symbol_table.encode(title)
  expect measure(() => symbol_table.decode(codes)).held <= 2 * title.size + 256

  spoiled = codes + List.filled(bad_count, u8(254))
  var out = List<u8>()
  for allocated in [
    sim.bytes_allocated(() => {
      _ = symbol_table.decode(spoiled) catch :unknown_code(_) { [] }
    }),
    sim.bytes_allocated(() => {
      symbol_table.decode_into(spoiled, edit out) catch :unknown_code(_) {}
    }),
  ] {
    expect allocated <= 4 * title.size + 256
  }
}

test "a catalogue gives back the memory of its old titles, and doesn't just stop counting it" {
  set_time_limit(120s)
  unchanged = measure(() => Box.of(Catalogue.new(woods()))).held
  changed = measure(() => {
    var catalogue = Catalogue.new(woods())
    lot = catalogue.add("x".repeat(300_000))
    catalogue.correct(lot, "y".repeat(900_000))
    catalogue.correct(lot, "oak")
    Box.of(catalogue)
  }).held

  expect changed < unchanged + 1000
}

test "a table of one symbol holds under 0.2 MB" {
  set_time_limit(120s)
  expect measure(() => Box.of(table_of(["mahogany"]))).held < 200_000
}

// How far the memory that a part of a catalogue holds goes over twice what it reports. Each part is
// tested alone, so that no other part's unused allowance can hide its fault.
fn hidden_memory<T: Copy + Owned>(make: concurrent fn() -> T, reported: fn(T) -> Int) -> Int {
  part = measure(make)
  part.held - 2 * reported(part.value)
}

// A list holds the most for its size when it has just doubled, which is soon after a power of two,
// or after it's copied.
type Bits = Int where 0 <= it <= 12

fn just_over(bits: Int) -> Int { (1 << bits) + 1 }

test "the index hides almost no memory, whenever its lots are changed" (seed: u16) {
  set_time_limit(120s)
  var rng = random.new(seed)
  count = just_over(sim.one_of([7, 8, 9, 10]))
  changed_at = List.filled_by(rng.below(4), _ => count - rng.below(count / 2))
  hidden = hidden_memory(
    () => {
      var kept = Store.new(), index = Index.new()
      for lot in 0..count {
        kept.add_codes(none)
        index.update(kept)
        if changed_at.has(lot) { index.change(lot, none, none) }
      }

      index
    },
    index => index.stored_size(),
  )

  expect hidden < 1000
}

test "the bounds hide almost no memory, however far apart they are" (bits: Bits) {
  set_time_limit(120s)
  gap = sim.one_of([0, 20, 1100, 70_000, 1 << 32])
  hidden = hidden_memory(
    () => {
      var offsets = Offsets.new()
      for index in 0..just_over(bits) * 5 { offsets.push(gap * index) }
      offsets
    },
    offsets => offsets.stored_size(),
  )

  expect hidden < 1000
}

type Step = grow(Bits) | change(Bits) | take_copy
type History = List<Step> where it.size <= 8

test "the store hides little memory, after any history" (history: History) {
  set_time_limit(120s)
  (symbol_table, scraps) = (woods(), drawn_title(32))
  is_in_batches = Sim.below(2) == 0
  hidden = hidden_memory(
    () => {
      var kept = Store.new()
      for step in history {
        match step {
          :grow(bits) if is_in_batches => {
            kept.append(encoded(symbol_table, [scraps.repeat(just_over(bits))[..]]))
          }
          :grow(bits) => kept.add(symbol_table, scraps.repeat(just_over(bits)))
          :change(bits) => {
            if kept.count() > 0 { kept.change(bits % kept.count(), scraps.repeat(bits)[..]) }
          }
          :take_copy => kept = copy kept
        }
      }

      kept
    },
    kept => kept.stored_size(),
  )

  expect hidden < 300_000
}
