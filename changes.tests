// Tests correcting, withdrawing and reinstating lots, through the calls that a user has.
import ./fixtures { catalogue_of, four_lots, furniture, refusal_of }
import ./plain { plain_encode }
import ./test/support/sizes { size_limit, size_of }
import ./titlepack { BadChange, BadSymbol, Catalogue, Table }

test "a corrected lot is found under its new title alone" {
  var catalogue = four_lots()
  catalogue.correct(1, "oak chair")
  expect catalogue.find("oak chair") == [0, 1, 2] and catalogue.find("oak table").is_empty()

  catalogue.correct(0, "elm")
  expect catalogue.encoding(0) is some([255, 101, 255, 108, 255, 109])
  expect catalogue.find("oak chair") == [1, 2]

  for _ in 0..2 { catalogue.correct(0, "oak chair") }
  expect catalogue.find("oak chair") == [0, 1, 2] and catalogue.find("elm").is_empty()
}

test "a withdrawn lot keeps its number, and has no title until it's reinstated" {
  var catalogue = four_lots()
  catalogue.withdraw(2)
  expect catalogue.is_withdrawn(2) and catalogue.title(2) is none and catalogue.encoding(2) is none
  expect catalogue.find("oak chair") == [0] and catalogue.find("") == [3]
  expect catalogue.count() == 4 and catalogue.count_on_offer() == 3

  catalogue.withdraw(3)
  expect catalogue.add("oak chair") == 4
  expect catalogue.find("oak chair") == [0, 4] and catalogue.find("").is_empty()

  catalogue.reinstate(2, "oak chairs")
  expect catalogue.encoding(2) is some([0, 1, 3])
  expect catalogue.count() == 5 and catalogue.count_on_offer() == 4
}

test "a lot that's given the empty title is on offer" {
  var catalogue = four_lots()
  catalogue.correct(0, "")
  catalogue.withdraw(1)
  catalogue.reinstate(1, "")
  expect catalogue.to_bytes().size == 56

  if each(false, true) { catalogue = Catalogue.from_bytes(catalogue.to_bytes()) }
  expect catalogue.count_on_offer() == 4 and catalogue.find("") == [0, 1, 3]
  expect_lots(catalogue, [:empty, :empty, :chair, :empty])
}

test "changing a copy of a catalogue leaves the original as it was" {
  original = four_lots()
  before = original.to_bytes()
  var changed = copy original
  changed.withdraw(0)
  changed.correct(1, "elm table")
  expect changed.add_symbol("elm ") == 4
  expect changed.find("oak chair") == [2] and changed.encoding(1) is some([4, 2])

  expect original.find("oak chair") == [0, 2] and original.encoding(1) is some([0, 2])
  expect original.symbol_table.symbols.size == 4 and original.to_bytes() == before
}

test "changes are kept when a batch of more than one wave is added" {
  set_time_limit(120s)
  var catalogue = four_lots()
  catalogue.withdraw(0)
  catalogue.correct(1, "oak chair")
  catalogue.add_all(List.filled(65_537, "oak chair".bytes))
  expect catalogue.count() == 65_541 and catalogue.count_on_offer() == 65_540
  expect catalogue.is_withdrawn(0)
  expect catalogue.find("oak chair") == [1, 2] + List.filled_by(65_537, at => 4 + at)
}

test "a refused change says why, and changes nothing" {
  var catalogue = four_lots()
  catalogue.withdraw(1)
  before = catalogue.to_bytes()
  expect catalogue.correct(1, "elm") fails :withdrawn
  expect catalogue.withdraw(1) fails :withdrawn
  expect catalogue.reinstate(0, "elm") fails :on_offer
  for lot in [-1, 4, Int.min_value(), Int.max_value()] {
    expect catalogue.correct(lot, "elm") fails :no_such_lot
    expect catalogue.withdraw(lot) fails :no_such_lot
    expect catalogue.reinstate(lot, "elm") fails :no_such_lot
    expect not catalogue.is_withdrawn(lot)
  }

  expect_lots(catalogue, [:chair, none, :chair, :empty])
  expect catalogue.to_bytes() == before
}

test "the messages of refused changes" {
  expect "{BadChange.no_such_lot}" == "there's no such lot"
  expect "{BadChange.withdrawn}" == "the lot is withdrawn"
  expect "{BadChange.on_offer}" == "the lot is already on offer"
}

test "old titles don't pile up, however often a lot is changed" {
  set_time_limit(120s)
  long = "x".repeat(2000)
  var catalogue = catalogue_of(["oak chair", long])
  limit = size_limit(catalogue)
  is_by_correcting = each(true, false)
  for _ in 0..400 {
    if is_by_correcting {
      catalogue.correct(1, long)
    } else {
      catalogue.withdraw(1)
      catalogue.reinstate(1, long)
    }

    expect size_of(catalogue) <= limit
  }
}

test "a very long title's room is freed as soon as it's withdrawn or replaced" {
  set_time_limit(120s)
  var catalogue = catalogue_of(["oak chair", "x".repeat(600_000)])
  if each(true, false) { catalogue.withdraw(1) } else { catalogue.correct(1, "elm") }
  expect size_of(catalogue) <= size_limit(catalogue)
}

// With few titles, many lots share each one.
table Title | text: Str {
  empty     | ""
  chair     | "oak chair"
  chairs    | "oak chairs"
  unlike    | "Meteorite (Gibeon)"
}

// A step's number picks a lot, or one just outside the catalogue. A new symbol is part of a title,
// of 0 to 9 bytes.
type Step =
  | add(Title)
  | add_all(Title, Title)
  | correct(u8, Title)
  | withdraw(u8)
  | reinstate(u8, Title)
  | add_symbol(Title, u8, u8)
  | save_and_load
  | force_packing

type Steps = List<Step> where it.size <= 40

// The model is a plain list, which has none for a withdrawn lot.
fn expect_lots(catalogue: Catalogue, model: [Title?]) {
  expect catalogue.count() == model.size
  expect catalogue.count_on_offer() == model.count(title => title is not none)
  for lot, title in model {
    expect catalogue.is_withdrawn(lot) == (title is none)
    expect catalogue.title(lot) == title.map(given => given.text.bytes.list())
    expect catalogue.encoding(lot).map(codes => codes.list())
      == title.map(given => plain_encode(catalogue.symbol_table.symbols, given.text))
  }

  lots = List.filled_by(model.size, lot => lot)
  for title in Title.all {
    expect catalogue.find(title.text) == lots.filter(lot => model[lot] == title)
  }
}

// Makes a change to the model, or returns why it's refused.
fn change_model(edit model: [Title?], lot: Int, needs_offer: Bool, title: Title?) -> BadChange? {
  if lot < 0 or lot >= model.size { return :no_such_lot }
  if needs_offer and model[lot] is none { return :withdrawn }
  if not needs_offer and model[lot] is not none { return :on_offer }
  model[lot] = title
  none
}

// Adds a symbol to the model's table, or returns why it's refused.
fn add_model_symbol(edit symbols: List<List<u8>>, symbol: [u8]) -> BadSymbol? {
  if symbols.size == 255 { return :table_full }
  if not (1 <= symbol.size <= 8) { return :bad_size }
  if symbols.has(symbol) { return :already_in_table }
  symbols.push(symbol.list())
  none
}

test "a catalogue behaves like a list of titles, after any steps" (steps: Steps) {
  set_time_limit(120s)

  // The larger start has lots on both sides of the index's end, and its slots are about to grow.
  first = List.filled_by(each(2, 62), lot => Title.all[lot % 3])
  var catalogue = catalogue_of(first.map(title => title.text))
  var model = first.map(title => some(title)), symbols = furniture().symbols
  for step in steps {
    choices = model.size + 2
    match step {
      :add(title) => {
        expect catalogue.add(title.text) == model.size
        model.push(title)
      }
      :add_all(one, other) => {
        catalogue.add_all([one.text.bytes, other.text.bytes])
        model.extend([one, other])
      }
      :correct(choice, title) => {
        lot = Int(choice) % choices - 1
        expect refusal_of(() => catalogue.correct(lot, title.text))
          == change_model(edit model, lot, true, title)
      }
      :withdraw(choice) => {
        lot = Int(choice) % choices - 1
        expect refusal_of(() => catalogue.withdraw(lot))
          == change_model(edit model, lot, true, none)
      }
      :reinstate(choice, title) => {
        lot = Int(choice) % choices - 1
        expect refusal_of(() => catalogue.reinstate(lot, title.text))
          == change_model(edit model, lot, false, title)
      }
      :add_symbol(title, start, size) => {
        symbol = title.text.bytes[Int(start) % max(title.text.size, 1)..].first_items(size % 10)
        expect refusal_of(() => catalogue.add_symbol(symbol))
          == add_model_symbol(edit symbols, symbol)
      }
      :force_packing => {
        catalogue.withdraw(catalogue.add("x".repeat(60_000)))
        model.push(none)
        expect catalogue.stored_size() < 60_000
      }
      :save_and_load => catalogue = Catalogue.from_bytes(catalogue.to_bytes())
    }

    expect catalogue.symbol_table.symbols == symbols
    expect_lots(catalogue, model)
  }

  // The same table and lots, reached the short way, save as the same bytes.
  var direct =
    catalogue_of(model.map(title => title?.text else "A private collection"), Table.of(symbols))
  for lot, title in model {
    if title is none { direct.withdraw(lot) }
  }

  expect catalogue.to_bytes() == direct.to_bytes()
}
