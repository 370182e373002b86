// A list of offsets that never decrease. Each usually takes two bytes, but they can be of any size.

const group_bits = 6
const group_size = 1 << group_bits

// This is in `near` for an offset that's too far from its group's first.
const is_far: u16 = 0xffff

// `firsts` has the first offset of each group, and `near` has how far each offset is past that. If
// that doesn't fit, because the group has some very long titles, the offset is in `far`.
pub type Offsets { firsts: List<Size>, near: List<u16>, far: List<Far> }
  claim @firsts.size == (@near.size + group_size - 1) / group_size
  claim every index in 0..@near.size {
    @near[index] != is_far or @far.any(entry => entry.index == index)
  }
  claim every entry in @far {
    entry.index < @near.size and @firsts[entry.index / group_size] <= entry.offset
  }
  claim every j in 0..@far.size {
    every i in 0..j { @far[i].index < @far[j].index }
  }

// These are kept in order of index, in a list and not a Map (see lots.stet).
data Far { index: Size, offset: Size }

pub fn Offsets.new() -> Offsets {
  claim result.count() == 0

  Offsets { firsts: [], near: [], far: [] }
}

pub fn Offsets.count(self) -> Size { @near.size }

pub inline fn Offsets.at(self, index: Int) -> Int {
  require 0 <= index < @count()

  near = @near[index]
  if near != is_far { @firsts[index / group_size] + near } else { @far_at(index) }
}

fn Offsets.far_at(self, index: Int) -> Size {
  @far[@far.partition_point(entry => entry.index < index)].offset
}

// Guesses an offset from `firsts` alone, which is small enough to stay in the cache.
pub inline fn Offsets.guess(self, index: Int) -> Int {
  require 0 <= index < @count()

  first = @firsts[index / group_size]
  next = @firsts.get(index / group_size + 1) else return first
  first + (((next - first) * (index % group_size)) >> group_bits)
}

pub fn Offsets.push(edit self, offset: Size) {
  require (@firsts.last() else 0) <= offset

  claim @count() == (old self).count() + 1 and @at(@count() - 1) == offset
  claim every index in 0..(old self).count() { @at(index) == (old self).at(index) }

  index = @count()
  first = @firsts.get(index / group_size) else offset
  near = u16(min(offset - first, is_far))
  if near == is_far { @far.push(Far { index, offset }) }
  if index % group_size == 0 { @firsts.push(offset) }
  @near.push(near)
}

// The bytes that an item of each list takes: a Size, a u16, and a Far's two Sizes.
const first_size = 8
const near_size = 2
const far_size = 16

// The bytes of memory that the offsets fill.
pub fn Offsets.stored_size(self) -> Int {
  first_size * @firsts.size + near_size * @near.size + far_size * @far.size
}
