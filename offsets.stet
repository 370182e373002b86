// A list of offsets that never decrease. Each takes four bytes, but they can go past 4 GiB.
//
// Eight bytes for each would add more than half to the size of a typical encoded title.

const span = 1 << 32

// `low` has each offset's low 32 bits. `carries` has, for each multiple of 2^32 that has been
// reached, the position of the first offset to reach it. It's usually empty.
pub type Offsets { low: List<u32>, carries: List<Size> }
  claim every position in @carries { position < @low.size }

pub fn Offsets.new() -> Offsets {
  claim result.count() == 0

  Offsets { low: [], carries: [] }
}

pub fn Offsets.count(self) -> Size { @low.size }

pub fn Offsets.at(self, index: Int) -> Int {
  require 0 <= index < @count()

  @carries.count(position => position <= index) * span + @low[index]
}

pub fn Offsets.push(edit self, offset: Size) {
  require @carries.size * span <= offset

  claim @count() == (old self).count() + 1 and @at(@count() - 1) == offset
  claim every index in 0..(old self).count() { @at(index) == (old self).at(index) }

  @carries.grow_to(offset / span, @low.size)
  @low.push(u32(offset % span))
}

// The bytes of memory that the offsets fill.
pub fn Offsets.stored_size(self) -> Int { 4 * @low.size + 8 * @carries.size }
