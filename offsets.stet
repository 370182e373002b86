// A list of offsets that never decrease. Each takes four bytes, but they can go past 4 GiB.
//
// Eight bytes for each would add more than half to the size of a typical encoded title.

const span = 1 << 32
const batch_size = 256

// `low` has each offset's low 32 bits. `carries` has, for each multiple of 2^32 that has been
// reached, the position of the first offset to reach it. It's usually empty.
pub type Offsets { low: List<u32>, carries: List<Size> }
  claim every position in @carries { position < @low.size }

pub fn Offsets.new() -> Offsets {
  claim result.count() == 0

  Offsets { low: [], carries: [] }
}

pub fn Offsets.count(self) -> Size { @low.size }

pub fn Offsets.at(self, index: Int) -> Int {
  require 0 <= index < @count()

  @carries.count(position => position <= index) * span + @low[index]
}

pub fn Offsets.push(edit self, offset: Size) {
  require @carries.size * span <= offset

  claim @count() == (old self).count() + 1 and @at(@count() - 1) == offset
  claim every index in 0..(old self).count() { @at(index) == (old self).at(index) }

  @carries.grow_to(offset / span, @low.size)
  @low.push(u32(offset % span))
}

// Visits, in order, each index whose offset is `size` less than the next one. Only the low 32 bits
// are compared, so it also visits gaps that differ from `size` by a multiple of 4 GiB.
pub fn Offsets.each_gap_like(self, size: Size, visit: fn(Int)) {
  var hits = [0; batch_size]
  for start in 0..@low.size - 1 by batch_size {
    // Hits are gathered without a branch, since they're too common and too irregular to predict.
    batch = @low[start..].first_items(batch_size + 1)
    var hit_count = 0
    for i in 0..batch.size - 1 {
      hits[hit_count] = start + i
      hit_count += Int(batch[i + 1] -% batch[i] == u32.wrap(size))
    }

    for index in hits[..hit_count] { visit(index) }
  }
}

// The bytes of memory that the offsets fill.
pub fn Offsets.stored_size(self) -> Int { 4 * @low.size + 8 * @carries.size }
