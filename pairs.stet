// Counts pairs of small numbers, in parts that can run on several cores.
import masks
import parallel

// Rows of counts are padded to whole blocks, which are added up as vectors.
const block_size = 64

// `first` was followed by `second` this many times.
pub data Pair { first: u16, second: u16, uses: Int }

// One part's counts. To suit the cache, `low` has just a byte of each, and `carries` has the place
// of a count for each time that it went round.
pub type Counter { low: List<u8>, carries: List<u32> }

// The number of places that it has.
pub fn Counter.size(self) -> Int { @low.size }

// The numbers that are counted are below a limit. They stand for up to 255 symbols, 256 bytes and a
// title's end.
pub const max_limit = 512

// Where the counts for `first` start, if the numbers are below `limit`.
pub fn row_of(first: Int, limit: Size) -> Int {
  require 0 <= first <= max_limit, limit <= max_limit
  claim never panics

  first * limit.round_up(block_size)
}

// Counts one pair, whose place is its first's row plus its second.
pub inline fn Counter.add(edit self, place: Int) {
  @low[place] = @low[place] +% 1
  if @low[place] == 0 { @carries.push(u32(place)) }
}

// Has `count` fill a counter for each part, and returns the pairs that occurred, in order.
pub inline fn count_in_parts(
  limit: Size,
  parts: Size,
  count: pure fn(Int, edit Counter),
) -> List<Pair> {
  counters = parallel.filled_by(parts, part => {
    var counter = Counter { low: List.filled(row_of(limit, limit), 0), carries: [] }
    count(part, edit counter)
    counter
  })

  added_up(counters, limit)
}

simd fn added_up(counters: [Counter], limit: Size) -> List<Pair> {
  require limit <= max_limit
  require every counter in counters { counter.size() == row_of(limit, limit) }
  claim never panics

  var carries = List<u32>(), carried = 0, pairs = List<Pair>()
  for counter in counters { carries.extend(counter.carries) }
  carries.sort_by_int(place => Int(place))

  for first in 0..limit {
    for block in 0..limit.ceil_div(block_size) {
      invariant every place in carries[carried..] {
        place >= row_of(first, limit) + block * block_size
      }

      second = block * block_size
      start = row_of(first, limit) + second
      var sums = [0; block_size]
      for counter in counters {
        low = counter.low[start..start + block_size]
        for k in 0..block_size { sums[k] += low[k] }
      }

      while carries.get(carried) is some(place) and place < start + block_size {
        sums[Int(place) - start] += 256
        carried += 1
      }

      // Most pairs never occur.
      var used = masks.bitmask_x64(k => sums[k] != 0)
      while used != 0 {
        k = masks.first_set_bit(used)
        pairs.push(Pair { first: u16(first), second: u16(second + k), uses: sums[k] })
        used = masks.clear_first_set_bit(used)
      }
    }
  }

  pairs
}
