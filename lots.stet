// Keeps the lots' encodings in a store, and keeps an index of them in step with it.
//
// No claim covers the two limits on a catalogue's memory, so this is why they hold. memory.tests,
// changes.tests and the scripts test them.
//
// 1. The lots hold at most twice `stored_size() + index_size()`, plus a megabyte.
//
// Those two count what each list fills, and a list that grows by doubling holds at most twice that.
// No list keeps room for what it has lost: packing starts a new store, and when the index's slots
// grow, its links are all made again and its back links are freed. Three things need more care:
// - Encoding in place leaves the store with room for twice the title. So that's only done up to
//   `max_in_place`, which leaves at most a quarter of a megabyte to spare.
// - A Map holds more than its entries, so `patch_size` counts a share of its hash table. The far
//   offsets are reported without such a share, so they have to be in a list.
// - The set of withdrawn lots doesn't shrink when they're reinstated, which hides up to two bits a
//   lot. The index's slots more than make up for that, since they fill at least a byte a lot and
//   have no spare capacity.
//
// 2. That sum is at most twice what it would be after saving and loading, plus a megabyte.
//
// Each change counts the old encoding and a patch as waste. The store is packed again before the
// waste is much over a third of it (`max_waste`), so it fills about one and a half times its packed
// size at most. Changes also give the index a back link for each lot, which less than doubles it.
import parallel
import ./format { encoding }
import ./index { Index, batch_size, hashed, is_ascending, lot_hash }
import ./runs { Run, encoded_runs, encodings_in, encodings_of, run_size }
import ./store { Store }
import ./table { Table }

// The index may lack the last few lots, which a search then reads one by one.
pub type Lots { store: Store, index: Index }
  claim @index.hashes.size <= @store.encodings.size
  claim every lot, hash in @index.hashes { hash == lot_hash(@store.encodings[lot]) }

// Each lot's encoding, or none if it's withdrawn.
pub spec fn Lots.encodings(self) -> [List<u8>?] { @store.encodings }

pub inline fn Lots.new() -> Lots {
  claim result.encodings().is_empty()

  Lots { store: Store.new(), index: Index.new() }
}

// Indexes a store's lots. Doing that once they're all there is quicker than adding them one by one.
pub fn Lots.of(take store: Store) -> Lots {
  claim never panics
  claim terminates
  claim result.encodings() == store.encodings

  var lots = Lots { store, index: Index.new() }
  lots.update_index()
  lots
}

// The number of lots, including those that are withdrawn.
pub inline fn Lots.count(self) -> Int {
  claim result == @encodings().size

  @store.count()
}

pub inline fn Lots.withdrawn_count(self) -> Size {
  claim result == @encodings().count(codes => codes is none)

  @store.withdrawn_count
}

pub inline fn Lots.is_withdrawn(self, lot: Int) -> Bool {
  claim result == (0 <= lot < @encodings().size and @encodings()[lot] is none)

  @store.is_withdrawn(lot)
}

pub inline fn Lots.stored_size(self) -> Int { @store.stored_size() }

pub inline fn Lots.index_size(self) -> Int { @index.stored_size() }

// Returns a lot's encoding, or none if it's withdrawn.
pub inline fn Lots.codes_of(self, lot: Int) -> [u8]? {
  require 0 <= lot < @count()
  claim result == @encodings()[lot]

  @store.codes_of(lot)
}

// Speeds up `codes_of` for a lot that's read out of order.
pub inline fn Lots.prefetch(self, lot: Int) {
  require 0 <= lot < @count()

  @store.prefetch(lot)
}

// Adds a lot, and encodes its title.
pub inline fn Lots.add(edit self, symbol_table: Table, title: [u8]) {
  claim @encodings() == (old self).encodings() + [some(encoding(symbol_table.symbols, title))]

  @store.add(symbol_table, title)
  if @count() % batch_size == 0 { @update_index() }
}

// Runs are added a wave at a time, to bound their memory.
const wave_size = 64 * run_size

// Adds lots in order, and encodes their titles on several cores.
pub fn Lots.add_all(edit self, symbol_table: Table, titles: [[u8]]) {
  claim never panics
  claim terminates
  claim @encodings() == (old self).encodings() + encodings_of(symbol_table.symbols, titles)

  // Each wave is added while the next is encoded.
  var ready = List<Run>()
  spec var done = 0
  for wave in titles.chunks(wave_size) {
    invariant 0 <= done <= titles.size
      and _rest.remaining().flat_map(each => each) == titles[done..]
    invariant @store.encodings + encodings_in(ready)
      == old @store.encodings + encodings_of(symbol_table.symbols, titles[..done])

    // This wave is the next titles, so encoding it keeps the lots in order.
    prove wave == titles[done..done + wave.size]
    (_, next) = parallel.both_complete(() => @append(ready), () => encoded_runs(symbol_table, wave))
    ready = next
    spec done += wave.size
  }

  @append(ready)
}

fn Lots.append(edit self, runs: [Run]) {
  claim @store.encodings == old @store.encodings + encodings_in(runs)

  for run in runs { @store.append(run) }

  @update_index()
}

fn Lots.update_index(edit self) {
  claim never panics
  claim terminates
  claim @store.encodings == old @store.encodings

  @index.update(@store)
}

// Gives a lot a new encoding, or with none, withdraws it.
pub fn Lots.change(edit self, lot: Int, codes: [u8]?) {
  proved require 0 <= lot < @encodings().size
  claim @encodings() == (old self).encodings().with_item_at(lot, codes)

  if lot < @index.count() {
    @index.change(lot, lot_hash(@store.codes_of(lot)), lot_hash(codes))
  }

  @store.change(lot, codes)
}

// Returns the lots that have this encoding.
pub fn Lots.find(self, wanted: [u8]) -> List<Int> {
  claim are_positions(result, @encodings(), wanted)

  var found = @index.lots_like(hashed(wanted))
  spec suggested = found
  found.retain(lot => @store.codes_of(lot) == some(wanted))
  prove found == suggested.filter(lot => @store.encodings[lot] == some(wanted))
  prove is_ascending(found)
  for lot in @index.count()..@store.count() {
    invariant are_positions(found, @store.encodings[..lot], wanted)

    if @store.codes_of(lot) == some(wanted) { found.push(lot) }
  }

  found
}

// Whether `found` has each position at which `items` has `wanted`, in order, and nothing else.
pub spec fn are_positions(found: [Int], items: [List<u8>?], wanted: [u8]) -> Bool {
  is_ascending(found)
    and (every at in found { 0 <= at < items.size and items[at] == some(wanted) })
    and every at, item in items {
      if item == some(wanted) { found.has(at) }
    }
}
