// Encodes a title by running machine.stet's matcher over both of its halves at once.
//
// Each move waits for the one before it, so two take little longer than one. The second half starts
// from a guess at its state, which is checked when the first half gets there.
import ./format { encoding, is_table }
import ./machine { Cursor, Machine, max_output, start_state }
import ./proofs/settling { ends_with_pending, pending, reads_next, resumes, settled }

// A guess is the state after just this many bytes. It's usually right, since encodings that start
// in different places soon fall into step.
const run_up = 8

// A shorter title is quicker to read from one end to the other.
const min_split_size = 20

// Most second halves fit in this many bytes, and a copy of a fixed size needs no call.
const short_copy = 32

pub type Encoder { machine: Machine }

pub spec fn Encoder.symbols(self) -> [List<u8>] { @machine.symbols }

pub fn Encoder.new(symbols: [List<u8>]) -> Encoder {
  proved require is_table(symbols)
  claim result.symbols() == symbols

  Encoder { machine: Machine.new(symbols) }
}

// The room that it takes to encode a title of this size: twice the size, and some for each half to
// overwrite.
fn room_for(size: Size) -> Int { 2 * size + max_output + short_copy }

// Appends the title's encoding to out.
pub fn Encoder.encode(self, title: [u8], edit out: List<u8>) {
  claim out == old out + encoding(@symbols(), title)

  if title.is_empty() { return }

  start = out.size
  out.grow_by(room_for(title.size), 0)
  size = @write(title, edit out[start..])
  out.truncate(start + size)
}

// Writes the encoding at the start of room, and returns its size.
inline fn Encoder.write(self, title: [u8], edit room: [u8]) -> Size {
  require room.size >= room_for(title.size)
  claim result <= room.size and room[..result] == encoding(@symbols(), title)

  if title.size < min_split_size {
    return @write_rest(proof_only([]), Cursor {}, title, edit room)
  }

  // The first half is the longer, since it's read during the run-up too.
  count = (title.size - run_up) / 2
  middle = title.size - count
  var first = Cursor {}, guess = start_state
  for i in 0..run_up {
    invariant @machine.has_read(title[..i], first, room, 0) and guess < @machine.texts.size

    proof reads_next(@symbols(), [], title, i)
    first = @machine.read(first, title[i], edit room)
    guess = @machine.skim(guess, title[middle - run_up + i])
  }

  // The second half is written past anything that the first can reach.
  apart = 2 * middle + max_output
  var second = Cursor { state: guess, end: apart }
  (front, back) = (title[run_up..run_up + count], title[middle..])
  spec guessed = @machine.texts[guess]
  for i in 0..count {
    invariant @machine.has_read(title[..run_up + i], first, room, 0)
    invariant @machine.has_read(guessed + back[..i], second, room, apart)

    proof reads_next(@symbols(), [], title, run_up + i)
    proof reads_next(@symbols(), guessed, back, i)
    first = @machine.read(first, front[i], edit room)
    second = @machine.read(second, back[i], edit room)
  }

  // An odd size leaves the first half a byte short. Reading one either way saves a branch.
  proof reads_next(@symbols(), [], title, middle - 1)
  further = @machine.read(first, title[middle - 1], edit room)
  if run_up + count < middle { first = further }
  prove @machine.has_read(title[..middle], first, room, 0)
  prove @machine.has_read(guessed + back, second, room, apart)
  prove title[..middle] + back == title
  if first.state != guess {
    return @write_rest(proof_only(title[..middle]), first, back, edit room)
  }

  // The guess was right, so the second half's output follows on from the first's.
  proof resumes(@symbols(), title[..middle], back)
  proof ends_with_pending(@symbols(), title)

  size = second.end - apart
  if size <= short_copy {
    room.copy32(apart, first.end)
  } else {
    room.copy_items(apart, first.end, size)
  }

  prove room[..first.end + size] == settled(@symbols(), title)
  @machine.finish(Cursor { state: second.state, end: first.end + size }, edit room)
}

inline fn Encoder.write_rest(
  self,
  done: ProofOnly<[u8]>,
  from: Cursor,
  rest: [u8],
  edit room: [u8],
) -> Size {
  proved require @machine.has_read(done, from, room, 0)
  proved require room.size >= 2 * (done.size + rest.size) + max_output
  claim result <= room.size and room[..result] == encoding(@symbols(), done + rest)

  var at = from
  for i, byte in rest {
    invariant @machine.has_read(done + rest[..i], at, room, 0)

    proof reads_next(@symbols(), done, rest, i)
    at = @machine.read(at, byte, edit room)
  }

  proof ends_with_pending(@symbols(), done + rest)
  @machine.finish(at, edit room)
}
