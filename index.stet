// Finds the lots that may have an encoding, by its hash.
//
// Lots with the same slot form a chain, from the newest back. Adding one takes no search and no
// branch, however many are equal. At worst, a search visits every lot.

// A link has a lot's place on its shelf, counted from 1, and above that a byte of its hash. That
// byte rules out most lots in a chain without reading them. The link 0 ends a chain.
type Link = u32

const place_bits = 24
const max_place = (1 << place_bits) - 1

// Chains are at most this long on average. When they get there, the slots grow as many times.
const max_load = 4

// It's quickest to index at least this many lots at a time, since their cache misses then overlap.
pub const batch_size = 32

// `heads` has a link to each slot's newest lot, and `links` has one from each lot to the next.
type Shelf { heads: List<Link>, links: List<Link> }

// Each shelf but the last is full. There's only one until there are some 16 million lots.
pub type Index { shelf_size: ShelfSize, shelves: List<Shelf> }

type ShelfSize = Int where 1 <= it <= max_place

pub fn Index.new(shelf_size: ShelfSize = max_place) -> Index { Index { shelf_size, shelves: [] } }

// The number of lots that have been indexed.
pub fn Index.count(self) -> Int {
  last = @shelves.last() else return 0
  (@shelves.size - 1) * @shelf_size + last.links.size
}

// Indexes the lots below `count`. `hash_of` is asked about earlier lots too, when the slots grow.
pub inline fn Index.extend_to(edit self, count: Int, hash_of: fn(Int) -> u64) {
  for number in @count() / @shelf_size..count.ceil_div(@shelf_size) {
    if number == @shelves.size { @shelves.push(Shelf { heads: [0], links: [] }) }
    edit shelf = @shelves[number]
    first_lot = number * @shelf_size
    size = min(count - first_lot, @shelf_size)
    var slot_count = shelf.heads.size
    while max_load * slot_count < size { slot_count *= max_load }
    if slot_count > shelf.heads.size {
      shelf.heads = List.filled(slot_count, 0)
      shelf.links.clear()
    }

    while shelf.links.size < size {
      var hashes = [u64(0); batch_size]
      batch = min(size - shelf.links.size, batch_size)
      for k in 0..batch {
        hashes[k] = hash_of(first_lot + shelf.links.size + k)
        shelf.heads.prefetch(slot_of(hashes[k], slot_count))
      }

      shelf.add(hashes[..batch])
    }
  }
}

fn Shelf.add(edit self, hashes: [u64]) {
  start = @links.size
  @links.grow_by(hashes.size, 0)
  for k, hash in hashes {
    link = (tag_of(hash) << place_bits) | u32(start + k + 1)
    @links[start + k] = replace(edit @heads[slot_of(hash, @heads.size)], link)
  }
}

fn slot_of(hash: u64, slot_count: Size) -> Int { Int(hash.mul_high(u64(slot_count))) }

fn tag_of(hash: u64) -> u32 { u32(hash & 0xff) }

// Visits each lot with this hash, and a few others, from the last back to the first.
pub fn Index.each_like(self, hash: u64, visit: fn(Int)) {
  for number, shelf in reverse @shelves {
    var link = shelf.heads[slot_of(hash, shelf.heads.size)]
    while link != 0 {
      position = Int(link & max_place) - 1
      if link >> place_bits == tag_of(hash) { visit(number * @shelf_size + position) }
      link = shelf.links[position]
    }
  }
}

// The bytes of memory that the index fills.
pub fn Index.stored_size(self) -> Int {
  @shelves.sum(shelf => 4 * (shelf.heads.size + shelf.links.size))
}

// Hashes an encoding. A typical one is read as four words that overlap, which takes no branch.
pub inline fn hashed(codes: [u8]) -> u64 {
  if codes.size < 8 { return mixed(codes.load_le64_padded(), u64(codes.size)) }

  last = codes.size - 8
  var sum = u64(codes.size), at: Size = 0
  loop {
    front = mixed(codes.load_le64(at), codes.load_le64(min(at + 8, last)))
    back = mixed(codes.load_le64(min(at + 16, last)), codes.load_le64(min(at + 24, last)))
    sum = mixed(front, back ^ sum)
    if at + 32 >= codes.size { return sum }
    at = min(at + 32, last)
  }
}

// Folds the two halves of a product together, as wyhash does.
inline fn mixed(a: u64, b: u64) -> u64 {
  (x, y) = (a ^ 0x9e37_79b9_7f4a_7c15, b ^ 0xd6e8_feb8_6659_fd93)
  (x *% y) ^ x.mul_high(y)
}
