// Lays titles end to end in a window of a fixed size, so that a loop can run over many at once.
import ./format { max_symbol_size }

// A window has bytes, and this value after each title.
pub const title_end = 256

pub type Input = u16 where it <= title_end

// Lanes stay level for longer in a large window. With a power of two, they'd collide in the cache.
pub const window_size = 11520

// A symbol that starts in a window can end after it, so a few of the next inputs are there too.
const wanted = window_size + max_symbol_size

// A typical title is copied as this many chunks, which overlap at its end. That takes no branch.
const chunk_size = 16
const chunk_count = 6

const capacity = wanted + chunk_size * chunk_count

// The first `filled` inputs are real, and any others that are wanted are title ends. The next to
// come is byte `taken` of the first of `titles`.
pub type Window {
  pub readonly inputs: [Input; capacity],
  filled: Size,
  titles: [[u8]],
  taken: Size,
}
  claim @taken <= (@titles.first()?.size else 0)

pub fn Window.before(titles: [[u8]]) -> Window {
  Window { inputs: [title_end; capacity], filled: 0, titles, taken: 0 }
}

// The number of real inputs, without those that belong to the next window.
pub fn Window.size(self) -> Size { min(@filled, window_size) }

// The number of real inputs that are left for later windows.
pub spec fn Window.inputs_after(self) -> Int {
  claim result >= 0

  @filled - @size() + inputs_in(@titles) - @taken
}

spec fn inputs_in(titles: [[u8]]) -> Int {
  claim result >= 0

  first = titles.first() else return 0
  first.size + 1 + inputs_in(titles[1..])
}

// Moves on to the next window, or returns false if there's nothing left for it.
pub simd fn Window.advance(edit self) -> Bool {
  claim never panics
  claim terminates
  claim result == (@size() > 0) and @inputs_after() == (old self).inputs_after() - @size()

  @inputs.copy_items(window_size, 0, capacity - window_size)
  var filled = @filled - @size(), titles = @titles, taken = @taken
  while filled < wanted and titles.first() is some(title) {
    invariant taken <= (titles.first()?.size else 0)

    // Each input that leaves the titles goes into the window.
    invariant filled + inputs_in(titles) - taken == (old self).inputs_after()

    rest = title[taken..]
    if chunk_size <= rest.size <= chunk_size * chunk_count {
      for chunk in 0..chunk_count {
        from = min(chunk_size * chunk, rest.size - chunk_size)
        for k in 0..chunk_size { @inputs[filled + from + k] = rest[from + k] }
      }
    } else {
      part = rest.first_items(wanted - filled)
      for k, byte in part { @inputs[filled + k] = byte }
      if part.size < rest.size {
        (filled, taken) = (wanted, taken + part.size)
        break
      }
    }

    @inputs[filled + rest.size] = title_end
    (filled, titles, taken) = (filled + rest.size + 1, titles[1..], 0)
  }

  @inputs[min(filled, wanted)..wanted].fill(title_end)
  (@filled, @titles, @taken) = (filled, titles, taken)
  filled > 0
}
