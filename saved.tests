// Tests saving and loading a catalogue, through the calls that a user has.
import ./changes { catalogue_of, four_lots, furniture }

test "a saved catalogue, worked by hand" {
  var catalogue = four_lots()
  catalogue.withdraw(1)
  expect catalogue.to_bytes() == concat([
    "TPC1",
    u64(42).be_bytes(),
    u64(4).be_bytes(),
    u16(24).be_bytes(),
    furniture().to_bytes(),
    [3, 0, 1, 0, 3, 0, 1, 1],
    [186, 77, 166, 51],  // This checksum is from zlib.
  ])
}

test "catalogues with the same lots save as the same bytes, whatever their history" {
  var first = four_lots(), second = catalogue_of(["elm", "A private collection", "oak chair", "s"])
  first.withdraw(1)
  second.correct(3, "")
  for lot in [0, 1] { second.withdraw(lot) }
  second.reinstate(0, "oak chair")
  expect first.to_bytes() == second.to_bytes()
}

test "a lot takes at most two bytes more than its encoding, unless that's very long" {
  set_time_limit(120s)
  empty_size = catalogue_of([]).to_bytes().size
  expect empty_size == furniture().to_bytes().size + 26

  (size, extra) = each((0, 1), (126, 1), (127, 2), (16_382, 2), (16_383, 3))
  expect catalogue_of(["s".repeat(size)]).to_bytes().size == empty_size + size + extra
}
