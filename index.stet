// Finds the lots that may have an encoding, by its hash.
//
// Lots with the same slot form a chain, from the newest back. Adding one takes no search and no
// branch, however many are equal. At worst, a search visits every lot.

// A link has a lot's place on its shelf, counted from 1, and above that a byte of its hash. That
// byte rules out most lots in a chain without reading them. The link 0 ends a chain.
type Link = u32

const place_bits = 24
const max_place = (1 << place_bits) - 1

// Chains are at most this long on average. When they get there, the slots grow as many times.
const max_load = 4

// It's quickest to index at least this many lots at a time, since their cache misses then overlap.
pub const batch_size = 32

// `heads` has a link to each slot's newest lot, and `links` has one from each lot to the next.
type Shelf { heads: List<Link>, links: List<Link>, hashes: ProofOnly<List<u64>> }
  claim 1 <= @heads.size <= max_place and @links.size == @hashes.size <= max_place
  claim every slot, link in @heads { is_newest(link, @hashes, @hashes.size, slot, @heads.size) }
  claim every at, link in @links {
    is_newest(link, @hashes, at, slot_of(@hashes[at], @heads.size), @heads.size)
  }

// Whether a link is to the newest of the first `count` lots that has this slot, or is 0 if none
// has.
spec fn is_newest(link: Link, hashes: [u64], count: Int, slot: Int, slot_count: Size) -> Bool {
  place = Int(link) % (1 << place_bits)
  place <= count <= hashes.size
    and (every at in place..count { slot_of(hashes[at], slot_count) != slot })
    and if place == 0 {
      link == 0
    } else {
      slot_of(hashes[place - 1], slot_count) == slot
        and link >> place_bits == tag_of(hashes[place - 1])
    }
}

// Each shelf but the last is full. There's only one until there are some 16 million lots.
pub type Index {
  shelf_size: ShelfSize,
  shelves: List<Shelf>,
  pub readonly hashes: ProofOnly<List<u64>>,
}
  claim @hashes.size <= max_lots and @shelves.size == @hashes.size.ceil_div(@shelf_size)
  claim every number, shelf in @shelves {
    shelf.is_part(@hashes, number * @shelf_size, @shelf_size)
  }

// Whether a shelf has `hashes` from `start` on, as far as it has room.
spec fn Shelf.is_part(self, hashes: [u64], start: Int, room: Int) -> Bool {
  0 <= start < hashes.size
    and @hashes.size == min(hashes.size - start, room)
    and every at, hash in @hashes { hash == hashes[start + at] }
}

// No list has more items than this.
const max_lots = 1 << 48

type ShelfSize = Int where 1 <= it <= max_place

pub fn Index.new(shelf_size: ShelfSize = max_place) -> Index {
  claim result.hashes.is_empty()

  Index { shelf_size, shelves: [], hashes: proof_only([]) }
}

// The number of lots that have been indexed.
pub fn Index.count(self) -> Int {
  claim never panics
  claim result == @hashes.size

  last = @shelves.last() else return 0
  (@shelves.size - 1) * @shelf_size + last.links.size
}

// Indexes the lots below `count`. `hash_of` is asked about earlier lots too, when the slots grow.
pub inline fn Index.extend_to(edit self, count: Int, hash_of: fn(Int) -> u64) {
  proved require @hashes.size <= count <= max_lots
  proved require every lot, hash in @hashes { hash == hash_of(lot) }
  claim @hashes.size == count and every lot, hash in @hashes { hash == hash_of(lot) }

  for number in @count() / @shelf_size..count.ceil_div(@shelf_size) {
    invariant @shelf_size == old @shelf_size
    invariant min(number * @shelf_size, count)
      <= @hashes.size
      <= min((number + 1) * @shelf_size - 1, count)
    invariant every lot, hash in @hashes { hash == hash_of(lot) }

    if number == @shelves.size {
      @shelves.push(Shelf { heads: [0], links: [], hashes: proof_only([]) })
    }

    first_lot = number * @shelf_size
    @shelves[number].extend_to(min(count - first_lot, @shelf_size), first_lot, hash_of)
    @hashes = proof_only(@hashes[..first_lot] + @shelves[number].hashes)
  }
}

inline fn Shelf.extend_to(edit self, size: Int, first_lot: Int, hash_of: fn(Int) -> u64) {
  proved require @hashes.size <= size <= max_place and 0 <= first_lot <= max_lots
  proved require every at, hash in @hashes { hash == hash_of(first_lot + at) }
  claim @hashes.size == size and every at, hash in @hashes { hash == hash_of(first_lot + at) }

  var slot_count = @heads.size
  while max_load * slot_count < size {
    invariant @heads.size <= slot_count <= max_place

    slot_count *= max_load
  }

  if slot_count > @heads.size {
    @heads = List.filled(slot_count, 0)
    @links.clear()
    @hashes = proof_only([])
  }

  while @links.size < size {
    invariant @hashes.size <= size and every at, hash in @hashes { hash == hash_of(first_lot + at) }

    var hashes = [u64(0); batch_size]
    batch = min(size - @links.size, batch_size)
    for k in 0..batch {
      invariant every done in 0..k { hashes[done] == hash_of(first_lot + @links.size + done) }

      hashes[k] = hash_of(first_lot + @links.size + k)
      @heads.prefetch(slot_of(hashes[k], slot_count))
    }

    @add(hashes[..batch])
  }
}

fn Shelf.add(edit self, hashes: [u64]) {
  proved require @hashes.size + hashes.size <= max_place
  claim never panics
  claim @hashes == old @hashes + hashes

  start = @links.size
  @links.grow_by(hashes.size, 0)
  @hashes = proof_only(@hashes + hashes)
  for k, hash in hashes {
    invariant every slot, link in @heads { is_newest(link, @hashes, start + k, slot, @heads.size) }

    link = (tag_of(hash) << place_bits) | u32(start + k + 1)
    @links[start + k] = replace(edit @heads[slot_of(hash, @heads.size)], link)
  }
}

fn slot_of(hash: u64, slot_count: Size) -> Int {
  claim 0 <= result < max(slot_count, 1)

  Int(hash.mul_high(u64(slot_count)))
}

fn tag_of(hash: u64) -> u32 { u32(hash & 0xff) }

// Returns each lot with this hash, and a few others, from the last back to the first.
pub fn Index.lots_like(self, hash: u64) -> List<Int> {
  claim never panics
  claim terminates
  claim has_lots_from(result, @hashes, hash, 0)

  var lots = List<Int>()
  for number, shelf in reverse @shelves {
    invariant has_lots_from(lots, @hashes, hash, number * @shelf_size)

    slot = slot_of(hash, shelf.heads.size)
    var link = shelf.heads[slot]

    // The shelf's first `left` lots are still to be searched.
    spec var left: Int = shelf.links.size
    while link != 0 {
      invariant is_newest(link, shelf.hashes, left, slot, shelf.heads.size)
      invariant has_lots_from(lots, @hashes, hash, number * @shelf_size + left)
      decreases left

      position = Int(link & max_place) - 1
      if link >> place_bits == tag_of(hash) { lots.push(number * @shelf_size + position) }
      link = shelf.links[position]
      spec left = position
    }
  }

  lots
}

// Whether `lots` goes backwards over lots from `first` on, and misses none that has this hash.
pub spec fn has_lots_from(lots: [Int], hashes: [u64], hash: u64, first: Int) -> Bool {
  first >= 0
    and (every lot in lots { first <= lot < hashes.size })
    and is_descending(lots)
    and every lot in first..hashes.size {
      if hashes[lot] == hash { lots.has(lot) }
    }
}

pub spec fn is_descending(lots: [Int]) -> Bool {
  every j in 0..lots.size {
    every i in 0..j { lots[i] > lots[j] }
  }
}

// The bytes of memory that the index fills.
pub fn Index.stored_size(self) -> Int {
  @shelves.sum(shelf => 4 * (shelf.heads.size + shelf.links.size))
}

// Hashes an encoding. A typical one is read as four words that overlap, which takes no branch.
pub inline fn hashed(codes: [u8]) -> u64 {
  claim never panics
  claim terminates

  if codes.size < 8 { return mixed(codes.load_le64_padded(), u64(codes.size)) }

  last = codes.size - 8
  var sum = u64(codes.size), at: Size = 0
  loop {
    front = mixed(codes.load_le64(at), codes.load_le64(min(at + 8, last)))
    back = mixed(codes.load_le64(min(at + 16, last)), codes.load_le64(min(at + 24, last)))
    sum = mixed(front, back ^ sum)
    if at + 32 >= codes.size { return sum }
    at = min(at + 32, last)
  }
}

// Folds the two halves of a product together, as wyhash does.
inline fn mixed(a: u64, b: u64) -> u64 {
  (x, y) = (a ^ 0x9e37_79b9_7f4a_7c15, b ^ 0xd6e8_feb8_6659_fd93)
  (x *% y) ^ x.mul_high(y)
}
