// Finds the lots that may have an encoding, by its hash.
//
// Lots with the same slot form a chain, from the newest back. Adding one takes no search and no
// branch, however many are equal. At worst, a search visits every lot.
//
// A lot that changes leaves its chain, and becomes the newest in another, or is in none if it's
// withdrawn. That takes no search either, since the first change links the chains both ways.
import ./store { Store }

// A link has a lot's place on its shelf, counted from 1, and above that a byte of its hash. That
// byte rules out most lots in a chain without reading them. The link 0 ends a chain.
type Link = u32

const place_bits = 24
const max_place = (1 << place_bits) - 1

// Chains are at most this long on average. When they get there, the slots grow as many times.
const max_load = 4

// It's quickest to index at least this many lots at a time, since their cache misses then overlap.
pub const batch_size = 32

// `heads` has a link to each slot's newest lot, and `links` has one from each lot to the next.
// `backs` has the position of the lot that links to each, but knows nothing of lots that were added
// since the last change. A withdrawn lot has no hash.
type Shelf {
  heads: List<Link> = [0],
  links: List<Link> = [],
  backs: List<u32> = [],
  hashes: ProofOnly<List<u64?>> = proof_only([]),
  history: ProofOnly<History> = proof_only(History { times: [], now: 0 }),
}
  claim 1 <= @heads.size <= max_place and @links.size == @hashes.size <= max_place
  claim @backs.size <= @links.size
  claim are_chains(@heads, @links, @hashes, @history)
  claim every at, hash in @hashes {
    if hash is none { @links[at] == 0 }
  }
  claim every at in 0..@backs.size {
    if @links[at] != 0 { @backs.get(target(@links[at])) == u32(at) }
  }

// When each lot joined its chain, by a clock that ticks as each one does.
spec data History { times: List<Int>, now: Int }

// Whether each slot's chain has all the lots with that slot, from the newest back.
spec fn are_chains(heads: [Link], links: [Link], hashes: [u64?], history: History) -> Bool {
  heads.size <= max_place
    and history.times.size == hashes.size <= links.size
    and history.now >= 0
    and are_different(history.times)
    and (every time in history.times { 0 <= time < history.now })
    and (every slot, link in heads {
      is_newest(link, hashes, history.times, history.now, slot, heads.size)
    })
    and every at, maybe_hash in hashes {
      if maybe_hash is some(hash) {
        slot = slot_of(hash, heads.size)
        is_newest(links[at], hashes, history.times, history.times[at], slot, heads.size)
      }
    }
}

// Whether a link is to the newest lot that joined this slot before `time`, or is 0 if none did.
spec fn is_newest(
  link: Link,
  hashes: [u64?],
  times: [Int],
  time: Int,
  slot: Int,
  slot_count: Size,
) -> Bool {
  newest = target(link)
  times.size == hashes.size
    and (link == 0
      or (0 <= newest < hashes.size
        and times[newest] < time
        and hashes[newest] is some(hash)
        and slot_of(hash, slot_count) == slot
        and link >> place_bits == tag_of(hash)))
    and every at, maybe_hash in hashes {
      if maybe_hash is some(other) and slot_of(other, slot_count) == slot and times[at] < time {
        link != 0 and (at == newest or times[at] < times[newest])
      }
    }
}

// Each shelf but the last is full. There's only one until there are some 16 million lots.
pub type Index {
  shelf_size: ShelfSize,
  shelves: List<Shelf>,
  pub readonly hashes: ProofOnly<List<u64?>>,
}
  claim @hashes.size <= max_lots and @shelves.size == @hashes.size.ceil_div(@shelf_size)
  claim every number, shelf in @shelves {
    shelf.is_part(@hashes, number * @shelf_size, @shelf_size)
  }

// Whether a shelf has `hashes` from `start` on, as far as it has room.
spec fn Shelf.is_part(self, hashes: [u64?], start: Int, room: Int) -> Bool {
  0 <= start < hashes.size
    and @hashes.size == min(hashes.size - start, room)
    and every at, hash in @hashes { hash == hashes[start + at] }
}

// No list has more items than this.
const max_lots = 1 << 48

type ShelfSize = Int where 1 <= it <= max_place

// Only tests give a `shelf_size`, so that they can fill several shelves with a few lots.
pub fn Index.new(shelf_size: ShelfSize = max_place) -> Index {
  claim result.hashes.is_empty()

  Index { shelf_size, shelves: [], hashes: proof_only([]) }
}

// The number of lots that have been indexed.
pub fn Index.count(self) -> Int {
  claim never panics
  claim result == @hashes.size

  last = @shelves.last() else return 0
  (@shelves.size - 1) * @shelf_size + last.links.size
}

// Indexes the lots that have been added to the store. Earlier ones are read too if the slots grow.
pub fn Index.update(edit self, lots: Store) {
  proved require @hashes.size <= lots.encodings.size
  proved require every lot, hash in @hashes { hash == lot_hash(lots.encodings[lot]) }
  claim never panics
  claim terminates
  claim @hashes.size == lots.encodings.size
  claim every lot, hash in @hashes { hash == lot_hash(lots.encodings[lot]) }

  count = lots.count()
  for number in @count() / @shelf_size..count.ceil_div(@shelf_size) {
    invariant min(number * @shelf_size, count)
      <= @hashes.size
      <= min((number + 1) * @shelf_size - 1, count)
    invariant every lot, hash in @hashes { hash == lot_hash(lots.encodings[lot]) }

    if number == @shelves.size { @shelves.push(Shelf {}) }
    first_lot = number * @shelf_size
    @shelves[number].extend_to(min(count - first_lot, @shelf_size), first_lot, lots)
    @hashes = proof_only(@hashes[..first_lot] + @shelves[number].hashes)
  }
}

inline fn Shelf.extend_to(edit self, size: Int, first_lot: Int, lots: Store) {
  proved require @hashes.size <= size <= max_place and 0 <= first_lot <= lots.encodings.size - size
  proved require every at, hash in @hashes { hash == lot_hash(lots.encodings[first_lot + at]) }
  claim @hashes.size == size
    and every at, hash in @hashes { hash == lot_hash(lots.encodings[first_lot + at]) }

  var slot_count = @heads.size
  while max_load * slot_count < size {
    invariant @heads.size <= slot_count <= max_place

    slot_count *= max_load
  }

  if slot_count > @heads.size { @empty(slot_count) }
  while @links.size < size {
    var hashes: [u64?; batch_size] = [none; batch_size]
    batch = min(size - @links.size, batch_size)
    for k in 0..batch {
      invariant every done in 0..k {
        hashes[done] == lot_hash(lots.encodings[first_lot + @links.size + done])
      }

      hashes[k] = lot_hash(lots.codes_of(first_lot + @links.size + k))
      if hashes[k] is some(hash) { @heads.prefetch(slot_of(hash, slot_count)) }
    }

    @add(hashes[..batch])
  }
}

// Starts again with this many slots. The limits in lots.stet need the back links' memory freed.
fn Shelf.empty(edit self, slot_count: Int) {
  proved require 1 <= slot_count <= max_place
  claim @hashes.is_empty() and @heads.size == slot_count

  @heads = List.filled(slot_count, 0)
  @links.clear()
  @backs = []
  @hashes = proof_only([])
  @history = proof_only(History { times: [], now: 0 })
}

fn Shelf.add(edit self, hashes: [u64?]) {
  proved require @hashes.size + hashes.size <= max_place
  claim never panics
  claim @hashes == old @hashes + hashes

  start = @links.size
  @links.grow_by(hashes.size, 0)
  for k, maybe_hash in hashes {
    // Each lot in turn becomes the newest in its chain.
    invariant are_chains(@heads, @links, @hashes, @history)

    if maybe_hash is some(hash) {
      link = link_to(start + k, hash)
      @links[start + k] = replace(edit @heads[slot_of(hash, @heads.size)], link)
    }

    @hashes = proof_only(@hashes + [maybe_hash])
    @history = proof_only(History { times: @history.times + [@history.now], now: @history.now + 1 })
  }
}

// Changes a lot's hash. Hashes aren't kept, so the caller says what it was.
pub fn Index.change(edit self, lot: Int, from: u64?, to: u64?) {
  proved require 0 <= lot < @hashes.size and @hashes[lot] == from
  claim never panics
  claim terminates
  claim @hashes == (old @hashes).with_item_at(lot, to)

  @shelves[lot / @shelf_size].change(lot % @shelf_size, from, to)
  @hashes = proof_only(@hashes.with_item_at(lot, to))
}

fn Shelf.change(edit self, at: Int, from: u64?, to: u64?) {
  proved require 0 <= at < @hashes.size and @hashes[at] == from
  claim never panics
  claim @hashes == (old @hashes).with_item_at(at, to)

  @update_backs()
  if from is some(hash) { @unlink(at, hash) }
  if to is some(hash) { @link(at, hash) }
}

// Links back to the lots that were added since the last change.
fn Shelf.update_backs(edit self) {
  claim never panics
  claim @hashes == old @hashes and @backs.size == @hashes.size

  // No two lots link to the same one.
  prove every j in 0..@links.size {
    every i in 0..j {
      @links[i] == 0 or @links[j] == 0 or target(@links[i]) != target(@links[j])
    }
  }

  start = @backs.size
  @backs.grow_to(@links.size, 0)
  for at in start..@links.size {
    if @links[at] != 0 { @backs[target(@links[at])] = u32(at) }
  }
}

fn Shelf.unlink(edit self, at: Int, hash: u64) {
  proved require 0 <= at < @hashes.size == @backs.size and @hashes[at] == hash
  claim never panics
  claim @hashes == (old @hashes).with_item_at(at, none) and @backs.size == @hashes.size

  (slot, newer) = (slot_of(hash, @heads.size), @backs[at])
  proof is_linked_to(self, at, hash, @heads[slot], @history.now)
  next = replace(edit @links[at], 0)
  if target(@heads[slot]) == at { @heads[slot] = next } else { @links[newer] = next }
  if next != 0 { @backs[target(next)] = newer }
  @hashes = proof_only(@hashes.with_item_at(at, none))
}

// Following a chain from before a lot leads to it, by a link that `backs` knows of.
proof fn is_linked_to(shelf: Shelf, at: Int, hash: u64, link: Link, time: Int) {
  require 0 <= at < shelf.hashes.size == shelf.backs.size, shelf.hashes[at] == hash
  require shelf.history.times[at] < time
  require is_newest(
    link,
    shelf.hashes,
    shelf.history.times,
    time,
    slot_of(hash, shelf.heads.size),
    shelf.heads.size,
  )
  decreases time
  claim target(link) == at
    or (shelf.links.get(shelf.backs[at]) is some(last) and target(last) == at)

  next = target(link)
  if next != at {
    is_linked_to(shelf, at, hash, shelf.links[next], shelf.history.times[next])
  }
}

fn Shelf.link(edit self, at: Int, hash: u64) {
  proved require 0 <= at < @hashes.size == @backs.size and @hashes[at] is none
  claim never panics
  claim @hashes == (old @hashes).with_item_at(at, some(hash))

  next = replace(edit @heads[slot_of(hash, @heads.size)], link_to(at, hash))
  @links[at] = next
  if next != 0 { @backs[target(next)] = u32(at) }
  @hashes = proof_only(@hashes.with_item_at(at, some(hash)))
  @history = proof_only(
    History { times: @history.times.with_item_at(at, @history.now), now: @history.now + 1 }
  )
}

inline fn link_to(at: Int, hash: u64) -> Link {
  proved require 0 <= at < max_place
  claim result != 0 and target(result) == at and result >> place_bits == tag_of(hash)

  (tag_of(hash) << place_bits) | u32(at + 1)
}

// The position on its shelf of the lot that a link is to.
inline fn target(link: Link) -> Int { Int(link & max_place) - 1 }

fn slot_of(hash: u64, slot_count: Size) -> Int {
  claim 0 <= result < max(slot_count, 1)

  Int(hash.mul_high(u64(slot_count)))
}

fn tag_of(hash: u64) -> u32 { u32(hash & 0xff) }

// Returns each lot with this hash, and a few others, in order.
pub fn Index.lots_like(self, hash: u64) -> List<Int> {
  claim never panics
  claim terminates
  claim is_ascending(result) and every lot in result { 0 <= lot < @hashes.size }
  claim every lot, maybe_hash in @hashes {
    if maybe_hash == hash { result.has(lot) }
  }

  var lots = List<Int>()
  for number, shelf in reverse @shelves {
    invariant has_lots_from(lots, @hashes, hash, number * @shelf_size)

    shelf.add_lots_like(hash, number * @shelf_size, edit lots)
  }

  // Only a change puts a chain out of order.
  lots.reverse()
  prove has_lots_from(lots, @hashes, hash, 0)
  if not lots.is_sorted() { lots.sort() }
  prove has_lots_from(lots, @hashes, hash, 0)
  lots
}

// Follows a hash's chain, and appends the lots that have its tag.
inline fn Shelf.add_lots_like(self, hash: u64, first_lot: Int, edit lots: List<Int>) {
  proved require 0 <= first_lot <= max_lots
  proved require are_different(lots) and every lot in lots { lot >= first_lot + @hashes.size }
  claim never panics
  claim terminates
  claim are_different(lots) and every lot in old lots { lots.has(lot) }
  claim every lot in lots {
    (old lots).has(lot) or first_lot <= lot < first_lot + @hashes.size
  }

  claim every lot in first_lot..first_lot + @hashes.size {
    if @hashes[lot - first_lot] == hash { lots.has(lot) }
  }

  slot = slot_of(hash, @heads.size)
  var link = @heads[slot]

  // The lots that joined the chain before this time are still to be searched.
  spec var time = @history.now
  while link != 0 {
    invariant time >= 0 and is_newest(link, @hashes, @history.times, time, slot, @heads.size)
    invariant every lot in lots {
      (old lots).has(lot)
        or (first_lot <= lot < first_lot + @hashes.size and @history.times[lot - first_lot] >= time)
    }

    invariant every lot in first_lot..first_lot + @hashes.size {
      if @hashes[lot - first_lot] == hash and @history.times[lot - first_lot] >= time {
        lots.has(lot)
      }
    }

    decreases time

    at = target(link)
    if link >> place_bits == tag_of(hash) { lots.push(first_lot + at) }
    link = @links[at]
    spec time = @history.times[at]
  }
}

// Whether `lots` has only lots from `first` on, once each, and misses none that has this hash.
spec fn has_lots_from(lots: [Int], hashes: [u64?], hash: u64, first: Int) -> Bool {
  first >= 0
    and (every lot in lots { first <= lot < hashes.size })
    and are_different(lots)
    and every lot in first..hashes.size {
      if hashes[lot] == hash { lots.has(lot) }
    }
}

spec fn are_different(numbers: [Int]) -> Bool {
  every j in 0..numbers.size {
    every i in 0..j { numbers[i] != numbers[j] }
  }
}

pub spec fn is_ascending(lots: [Int]) -> Bool {
  every j in 0..lots.size {
    every i in 0..j { lots[i] < lots[j] }
  }
}

// A head, a link and a back link each take the bytes of a u32.
const link_size = 4

// The bytes of memory that the index fills.
pub fn Index.stored_size(self) -> Int {
  @shelves.sum(shelf => link_size * (shelf.heads.size + shelf.links.size + shelf.backs.size))
}

// A withdrawn lot has no hash, so that no search has to step over it.
pub inline fn lot_hash(codes: [u8]?) -> u64? { hashed(try codes) }

// Hashes an encoding. A typical one is read as four words that overlap, which takes no branch.
pub inline fn hashed(codes: [u8]) -> u64 {
  claim never panics
  claim terminates

  if codes.size < 8 { return mixed(codes.load_le64_padded(), u64(codes.size)) }

  last = codes.size - 8
  var sum = u64(codes.size), at: Size = 0
  loop {
    front = mixed(codes.load_le64(at), codes.load_le64(min(at + 8, last)))
    back = mixed(codes.load_le64(min(at + 16, last)), codes.load_le64(min(at + 24, last)))
    sum = mixed(front, back ^ sum)
    if at + 32 >= codes.size { return sum }
    at = min(at + 32, last)
  }
}

// Folds the two halves of a product together, as wyhash does.
inline fn mixed(a: u64, b: u64) -> u64 {
  (x, y) = (a ^ 0x9e37_79b9_7f4a_7c15, b ^ 0xd6e8_feb8_6659_fd93)
  (x *% y) ^ x.mul_high(y)
}
