// Keeps the lots' encodings, end to end in one block of memory. A lot that's given a new one gets a
// patch in a second block, so that no other lot has to move. When changes have wasted too much
// room, all the lots are packed again. lots.stet says why that keeps memory within its limits.
import bitset { BitSet }
import ./format { encoding }
import ./offsets { Offsets }
import ./runs { Run, lies_between }
import ./table { Table }

// Lots are numbered from 0, in the order they were added. A withdrawn lot has no encoding. If lot n
// has no patch, its encoding is the part of `codes` between bounds n and n + 1. `waste` counts
// the bytes that changes have left for the next packing to free.
pub type Store {
  codes: List<u8> = [],
  bounds: Offsets,
  patch_codes: List<u8> = [],
  patches: Map<Int, Patch> = Map(),
  waste: Size = 0,
  withdrawn: BitSet = BitSet.new(),
  pub readonly withdrawn_count: Size = 0,
  pub readonly encodings: ProofOnly<List<List<u8>?>> = proof_only([]),
}
  claim @bounds.count() == @encodings.size + 1 and @bounds.at(@encodings.size) == @codes.size
  claim every lot, _ in @patches { 0 <= lot < @encodings.size }
  claim every lot: Int {
    @withdrawn.has(lot) == (0 <= lot < @encodings.size and @encodings[lot] is none)
  }
  claim @withdrawn_count == @encodings.count(codes => codes is none)
  claim every lot, codes in @encodings {
    if codes is some(expected) {
      match @patches.get(lot) {
        some(patch) => lies_between(@patch_codes, patch.start, patch.end, expected)
        none => lies_between(@codes, @bounds.at(lot), @bounds.at(lot + 1), expected)
      }
    }
  }

// Where an encoding is in `patch_codes`.
data Patch { start: Size, end: Size }

pub fn Store.new() -> Store {
  claim result.encodings.is_empty()

  var bounds = Offsets.new()
  bounds.push(0)
  Store { bounds }
}

pub fn Store.count(self) -> Int {
  claim result == @encodings.size

  @bounds.count() - 1
}

// A patch's entry in the map has a lot and two offsets, and a share of the map's hash table.
const patch_size = 40

// `withdrawn` keeps its bits in words of this many bytes.
const word_size = 8

// The bytes of memory that the store fills, without any spare capacity.
pub fn Store.stored_size(self) -> Int {
  changes_size = @patch_codes.size + patch_size * @patches.size + word_size * @withdrawn.key().size
  @codes.size + @bounds.stored_size() + changes_size
}

pub inline fn Store.is_withdrawn(self, lot: Int) -> Bool {
  claim result == (0 <= lot < @encodings.size and @encodings[lot] is none)

  @withdrawn.has(lot)
}

// Returns a lot's encoding, or none if it's withdrawn.
pub inline fn Store.codes_of(self, lot: Int) -> [u8]? {
  require 0 <= lot < @count()
  claim never panics
  claim terminates
  claim result == @encodings[lot]

  if @withdrawn.has(lot) { return none }
  if not @patches.is_empty() and @patches.get(lot) is some(patch) {
    return @patch_codes[patch.start..patch.end]
  }

  @codes[@bounds.at(lot)..@bounds.at(lot + 1)]
}

const cache_line_size = 64

// A lot title's encoding has about this many bytes.
const typical_size = 24

// A lot's bounds and codes are seldom in the cache. Fetching its codes from a guess at where they
// start lets both waits overlap. The guess can be early or late, so this fetches the cache line
// where their middle should be, and one on each side.
pub inline fn Store.prefetch(self, lot: Int) {
  require 0 <= lot < @count()

  middle = @bounds.guess(lot) + typical_size / 2
  for line in -1..=1 { @codes.prefetch(middle + cache_line_size * line) }
}

// A longer title is encoded apart, so that `codes` doesn't keep the encoder's room (see lots.stet).
const max_in_place = 1 << 16

// Adds a lot, and encodes its title.
pub inline fn Store.add(edit self, symbol_table: Table, title: [u8]) {
  claim @encodings == old @encodings + [some(encoding(symbol_table.symbols, title))]

  if title.size <= max_in_place {
    symbol_table.encode_into(title, edit @codes)
  } else {
    @codes.extend(symbol_table.encode(title))
  }

  @bounds.push(@codes.size)
  @encodings = proof_only(@encodings + [some(encoding(symbol_table.symbols, title))])
}

// Adds a lot that has this encoding, or with none, one that's withdrawn.
pub fn Store.add_codes(edit self, lot_codes: [u8]?) {
  claim never panics
  claim @encodings == old @encodings + [lot_codes]

  if lot_codes is some(codes) {
    @codes.extend(codes)
  } else {
    @withdrawn.add(@count())
    @withdrawn_count += 1
  }

  @bounds.push(@codes.size)
  @encodings = proof_only(@encodings + [lot_codes])
}

pub fn Store.append(edit self, run: Run) {
  claim @encodings == old @encodings + run.encodings

  spec count = @encodings.size
  for at, end in run.ends {
    invariant @bounds.count() == count + 1 + at
    invariant every lot in 0..count + 1 { @bounds.at(lot) == (old @bounds).at(lot) }
    invariant every lot in count + 1..count + 1 + at {
      @bounds.at(lot) == @codes.size + run.ends[lot - count - 1]
    }

    @bounds.push(@codes.size + end)
  }

  @codes.extend(run.codes)
  @encodings = proof_only(@encodings + run.encodings)
}

// Gives a lot a new encoding, or with none, withdraws it.
pub fn Store.change(edit self, lot: Int, new_codes: [u8]?) {
  require 0 <= lot < @count()
  claim never panics
  claim terminates
  claim @encodings == (old @encodings).with_item_at(lot, new_codes)

  waste = @waste + patch_size + (@codes_of(lot)?.size else 0)
  if new_codes is some(codes) {
    @patches[lot] = Patch { start: @patch_codes.size, end: @patch_codes.size + codes.size }
    @patch_codes.extend(codes)
    if @withdrawn.remove(lot) { @withdrawn_count -= 1 }
  } else if @withdrawn.add(lot) {
    @withdrawn_count += 1
  }

  @encodings = proof_only(@encodings.with_item_at(lot, new_codes))
  if waste <= @max_waste() { @waste = waste } else { self = @repacked() }
}

// A small store can waste this much, so that it isn't packed again after every few changes.
const free_waste = 1 << 16

// Any fixed share lets the changes that made the waste pay for the packing. A third is small enough
// for the limits in lots.stet.
fn Store.max_waste(self) -> Size {
  free_waste + (@codes.size + @patch_codes.size + 2 * @count()) / 3
}

fn Store.repacked(self) -> Store {
  claim never panics
  claim result.encodings == @encodings

  var packed = Store.new()
  for lot in 0..@count() { packed.add_codes(@codes_of(lot)) }
  packed
}
