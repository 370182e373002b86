// Tests saving and loading a catalogue, through the calls that a user has.
import crc
import sim
import ./fixtures { catalogue_of, four_lots, furniture, refusal_of, table_of }
import ./titlepack { BadCatalogue, Catalogue, Table }

test "a saved catalogue, worked by hand" {
  var catalogue = four_lots()
  catalogue.withdraw(1)
  expect catalogue.to_bytes() == concat([
    "TPC1",
    u64(42).be_bytes(),
    u64(4).be_bytes(),
    u16(24).be_bytes(),
    furniture().to_bytes(),
    [3, 0, 1, 0, 3, 0, 1, 1],
    [186, 77, 166, 51],  // This checksum is from zlib.
  ])
}

test "catalogues with the same lots save as the same bytes, whatever their history" {
  var first = four_lots(), second = catalogue_of(["elm", "A private collection", "oak chair", "s"])
  first.withdraw(1)
  second.correct(3, "")
  for lot in [0, 1] { second.withdraw(lot) }
  second.reinstate(0, "oak chair")
  expect first.to_bytes() == second.to_bytes()
}

test "a lot takes at most two bytes more than its encoding, unless that's very long" {
  set_time_limit(120s)
  empty_size = catalogue_of([]).to_bytes().size
  expect empty_size == furniture().to_bytes().size + 26

  (size, extra) = each((0, 1), (126, 1), (127, 2), (16_382, 2), (16_383, 3))
  expect catalogue_of(["s".repeat(size)]).to_bytes().size == empty_size + size + extra
}

test "a loaded catalogue has the same table, titles and withdrawals" {
  var catalogue = four_lots()
  catalogue.correct(0, "oak table")
  catalogue.withdraw(2)
  var loaded = Catalogue.from_bytes(catalogue.to_bytes())
  expect loaded.symbol_table.symbols == furniture().symbols
  expect loaded.find("oak table") == [0, 1] and loaded.find("oak chair").is_empty()
  expect loaded.is_withdrawn(2) and not loaded.is_withdrawn(3) and loaded.title(3) is some([])
  expect loaded.to_bytes() == catalogue.to_bytes()
  expect loaded.add("elm") == 4
}

test "a catalogue with no lots and an empty table loads" {
  loaded = Catalogue.from_bytes(Catalogue.new(Table.of([])).to_bytes())
  expect loaded.count() == 0 and loaded.symbol_table.symbols.is_empty()
}

test "a catalogue whose lots are all withdrawn loads" {
  var catalogue = four_lots()
  for lot in 0..4 { catalogue.withdraw(lot) }
  loaded = Catalogue.from_bytes(catalogue.to_bytes())
  expect loaded.count() == 4 and loaded.count_on_offer() == 0 and loaded.find("").is_empty()
}

test "a copy that's cut short, or has bytes after its end, is refused" {
  bytes = four_lots().to_bytes()
  for size in 0..bytes.size { expect Catalogue.from_bytes(bytes[..size]) fails :truncated }
  expect Catalogue.from_bytes(bytes + [0]) fails :trailing_bytes
}

test "a copy with any one byte changed to any other is refused" {
  set_time_limit(120s)
  bytes = four_lots().to_bytes()
  for at, byte in bytes {
    var damaged = copy bytes
    for flipped in 1..256 {
      damaged[at] = byte ^ u8(flipped)
      expect refusal_of(() => Catalogue.from_bytes(damaged)) == match at {
        0..=3 => :bad_signature
        4..=11 => if damaged[at] > byte { :truncated } else { :trailing_bytes }
        else => :bad_checksum
      }
    }
  }
}

test "a saved table and a saved catalogue aren't taken for each other" {
  expect Catalogue.from_bytes(furniture().to_bytes()) fails :bad_signature
  expect Table.from_bytes(four_lots().to_bytes()) fails :bad_signature
}

// Gives any body the right signature, size and checksum.
fn sealed_by_hand(body: [u8]) -> List<u8> {
  covered = concat(["TPC1", u64(body.size).be_bytes(), body])
  concat([covered, crc.crc32(0, covered).be_bytes()])
}

fn by_hand(count: u64, table_bytes: [u8], entries: [u8]) -> List<u8> {
  sealed_by_hand(concat([count.be_bytes(), u16(table_bytes.size).be_bytes(), table_bytes, entries]))
}

fn with_entries(count: u64, entries: [u8]) -> List<u8> {
  by_hand(count, furniture().to_bytes(), entries)
}

fn with_lot_1(codes: [u8]) -> List<u8> {
  with_entries(4, concat([[3, 0, 1], [u8(codes.size + 1)], codes, [3, 0, 1], [1]]))
}

test "the first lot that isn't the table's own encoding of a title is named" {
  expect Catalogue.from_bytes(with_lot_1([0, 1, 255, 115])) fails :bad_encoding(1)
  expect Catalogue.from_bytes(with_lot_1([0, 255])) fails :bad_encoding(1)
  expect Catalogue.from_bytes(with_lot_1([0, 4])) fails :bad_encoding(1)
  expect Catalogue.from_bytes(with_lot_1([0, 1, 3])).find("oak chairs") == [1]
  expect Catalogue.from_bytes(with_entries(4, [0, 1, 3, 255, 's', 2, 4])) fails :bad_encoding(2)
}

test "a lot that doesn't use the longest match is refused, though it has no escape" {
  table_bytes = table_of(["a", "b", "ab"]).to_bytes()
  expect Catalogue.from_bytes(by_hand(1, table_bytes, [3, 0, 1])) fails :bad_encoding(0)
  expect Catalogue.from_bytes(by_hand(2, table_bytes, [2, 0, 2, 1])) succeeds
}

test "a malformed table is refused, even with a right checksum" {
  repeated = by_hand(0, concat(["TPK1", [2, 1], "a", [1], "a"]), [])
  too_long = by_hand(0, furniture().to_bytes() + [0], [])
  too_short = sealed_by_hand(concat([[0; 9], [6], "TPK1", [0]]))
  expect Catalogue.from_bytes(repeated) fails :bad_table(:repeated_symbol(1))
  expect Catalogue.from_bytes(too_long) fails :bad_table(:trailing_bytes)
  expect Catalogue.from_bytes(too_short) fails :bad_table(:truncated)
  for size in 0..10 {
    expect Catalogue.from_bytes(sealed_by_hand(List.filled(size, 0))) fails :truncated
  }
}

test "a false count is refused, and costs no more memory than the true one" {
  entries: List<u8> = [3, 0, 1, 0, 1]
  honest = with_entries(3, entries)
  forged = with_entries(each(0, 2, 4, 5, 6, 1 << 32, u64.max_value()), entries)
  expect sim.bytes_allocated(() => { expect Catalogue.from_bytes(forged) fails :false_count })
    <= sim.bytes_allocated(() => { expect Catalogue.from_bytes(honest) succeeds })
}

test "a lot's size is refused if it's padded, unfinished or past the end" {
  entry: List<u8> = each(
    [0x80, 0],
    [0x82, 0, 3],
    [0x80],
    [3, 0],
    concat([[0xff; 9], [1]]),
    concat([[0x81], [0x80; 8], [2]]),
  )
  expect Catalogue.from_bytes(with_entries(2, concat([[1], entry]))) fails :bad_lot_size(1)
}

// Entries that are made of these bytes are often right, or nearly.
const likely_bytes: [u8; 8] = [0, 1, 2, 3, 4, 's', 0x81, 255]

type Choices = List<u8> where it.size <= 8

test "whatever loads is what saving would have written" (choices: Choices) {
  set_time_limit(120s)
  entries = choices.map(choice => likely_bytes[choice % 8])
  for count in 0..=entries.size {
    bytes = with_entries(u64(count), entries)
    loaded = Catalogue.from_bytes(bytes) catch _ { continue }
    expect loaded.to_bytes() == bytes
    for lot in 0..count {
      if loaded.title(lot) is some(title) { expect loaded.find(title).has(lot) }
    }
  }
}

test "the messages of refused catalogues" {
  (reason, message): (BadCatalogue, Str) = each(
    (:bad_signature, "this isn't a saved catalogue, or is one in another version of the format"),
    (:truncated, "the saved catalogue is incomplete"),
    (:trailing_bytes, "there's more data after the saved catalogue"),
    (:bad_checksum, "the saved catalogue is damaged, since its checksum is wrong"),
    (
      :bad_table(:truncated),
      "the saved catalogue's table is malformed: the saved table is incomplete",
    ),
    (:false_count, "the saved catalogue doesn't have the number of lots that it says"),
    (:bad_lot_size(7), "the size of lot 7 is malformed, or goes past the end"),
    (:bad_encoding(7), "lot 7 isn't the table's own encoding of a title"),
  )
  expect "{reason}" == message
}
