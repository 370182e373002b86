// Counts how often each piece follows each other in a sample's encodings, without making them.
//
// Each window of titles takes two passes. The first goes backwards through a state machine
// (Aho-Corasick, on reversed pieces) that knows the longest piece at every byte. The second hops
// from piece to piece, and counts. Both run in several lanes, since each step waits for the one
// before. That takes fewer instructions than machine.stet does, but a single title is too short for
// it.
import ./format { max_symbol_size }
import ./pairs { Counter, Pair, count_in_parts, max_limit, row_of }
import ./window { Input, Window, title_end, window_size }

// Counts pairs of bytes, which needs no matching. A title's end is numbered 256.
pub fn count_bytes(parts: [[[u8]]]) -> List<Pair> {
  claim never panics
  claim terminates

  count_in_parts(title_end + 1, parts.size, (part, edit counter) => {
    var window = Window.before(parts[part])
    while window.advance() {
      decreases window.inputs_after()

      for at in 0..window.size() {
        counter.add(row_of(window.inputs[at], title_end + 1) + window.inputs[at + 1])
      }
    }
  })
}

// Counts pairs of pieces, by their positions in the list. A title's end has the number after the
// last. The pieces have to be different, and each byte in them or in a title has to be a piece too.
pub fn count_pieces(pieces: [List<u8>], parts: [[[u8]]]) -> List<Pair> {
  Scanner.new(pieces).count_pairs(parts)
}

fn Scanner.count_pairs(self, parts: [[[u8]]]) -> List<Pair> {
  claim never panics
  claim terminates

  count_in_parts(@piece_count + 1, parts.size, (part, edit counter) => {
    var window = Window.before(parts[part]), states = [State(0); window_size]
    var next = Hop { at: 0, row: @steps[end_state].row }
    while window.advance() {
      // A row that's carried over from the last window is still one of the counter's.
      invariant @can_count(next, counter)
      decreases window.inputs_after()

      @scan(window, edit states)
      last = @count(window, states, next, edit counter)
      next = Hop { at: last.at - window.size(), row: last.row }
    }
  })
}

// There's a state for a title's end, one for each byte, and at most seven more for each symbol.
const max_states = 1 << 11

type State = u16 where it < max_states

const end_state = 0

// A piece's number, where its row of counts starts, and its size.
data Step { piece: u16, row: u32, size: StepSize }

type StepSize = u8 where it >= 1

// A state is the longest end of a piece that the text starts with, and its step is for the longest
// whole piece. The state at an input is `moves[input * state_count + the state after it]`. The
// lists are padded, so that no lookup needs a guard.
type Scanner { piece_count: Size, state_count: State, moves: List<State>, steps: List<Step> }
  where moves.size == title_end * Int(state_count) + max_states and steps.size == max_states
  claim @piece_count < max_limit and every step in @steps { step.is_among(@piece_count) }

// Whether a step is for one of this many pieces, or for a title's end.
spec fn Step.is_among(self, piece_count: Size) -> Bool {
  @piece <= piece_count < max_limit and @row == row_of(@piece, piece_count + 1)
}

fn Scanner.new(pieces: [List<u8>]) -> Scanner {
  require pieces.size < max_limit

  state_count = 1 + pieces.sum(piece => max(piece.size - 1, 1))
  var moves = List.filled(title_end * state_count + max_states, State(end_state))

  // First the moves that make a state longer, from the shortest up. A state's fallback is the
  // longest other state that it starts with.
  var steps: List<Step> = [step_for(pieces.size, 1, pieces.size)]
  var fallbacks: List<State> = [end_state], reached = List.filled(pieces.size, State(end_state))
  for size in 1..=max_symbol_size {
    invariant lead_back(fallbacks, moves) and steps.size == fallbacks.size
    invariant every step in steps { step.is_among(pieces.size) }

    for number, piece in pieces {
      invariant lead_back(fallbacks, moves) and steps.size == fallbacks.size
      invariant every step in steps { step.is_among(pieces.size) }

      if piece.size < size { continue }
      edit column = moves.chunk(piece[piece.size - size], state_count)
      from = reached[number]
      if column[from] == end_state {
        var shorter = fallbacks[from]
        while shorter != end_state and column[shorter] == end_state {
          decreases shorter

          shorter = fallbacks[shorter]
        }

        fallbacks.push(column[shorter])
        steps.push(steps[column[shorter]])
        column[from] = u16(steps.size - 1)
      }

      reached[number] = column[from]
      if piece.size == size { steps[column[from]] = step_for(number, size, pieces.size) }
    }
  }

  // Every other move is the same as the fallback's.
  for piece in pieces {
    [byte] = piece else continue
    edit column = moves.chunk(byte, state_count)
    for state, fallback in fallbacks {
      (own, inherited) = (column[state], column[fallback])
      column[state] = if own != end_state { own } else { inherited }
    }
  }

  steps.grow_to(max_states, steps[end_state])
  Scanner { piece_count: pieces.size, state_count: u16(state_count), moves, steps }
}

// Whether each move is to a state that has been made, and each state falls back on an earlier one.
spec fn lead_back(fallbacks: [State], moves: [State]) -> Bool {
  (every move in moves { move < fallbacks.size })
    and every state, fallback in fallbacks { fallback < max(state, 1) }
}

fn step_for(piece: Int, size: Int, piece_count: Int) -> Step {
  Step { piece: u16(piece), row: u32(row_of(piece, piece_count + 1)), size: u8(size) }
}

const scan_lanes = 8
const lane_size = window_size / scan_lanes

// Finds the state at each input.
fn Scanner.scan(self, window: Window, edit states: [State; window_size]) {
  claim never panics

  // A state depends on only eight inputs, so a lane can start anywhere after a run-up of seven.
  var lanes = [State(end_state); scan_lanes]
  for at in reverse lane_size..lane_size + max_symbol_size - 1 {
    for lane in 0..scan_lanes {
      lanes[lane] = @state_at(window.inputs[lane * lane_size + at], lanes[lane])
    }
  }

  for at in reverse 0..lane_size {
    for lane in 0..scan_lanes {
      lanes[lane] = @state_at(window.inputs[lane * lane_size + at], lanes[lane])
      states[lane * lane_size + at] = lanes[lane]
    }
  }
}

inline fn Scanner.state_at(self, input: Input, after: State) -> State {
  @moves[Int(input) * @state_count..][after]
}

// Where the next piece starts, and the row of counts for the piece before it.
data Hop { at: Size, row: u32 }

// Whether the counter has a place for each pair, and the hop's row is one of its rows.
fn Scanner.can_count(self, from: Hop, counter: Counter) -> Bool {
  limit = @piece_count + 1
  limit <= max_limit
    and counter.size() == row_of(limit, limit)
    and from.row + limit <= counter.size()
}

// Counts the pieces that start in the window, from `first`, and returns the hop after the last.
fn Scanner.count(
  self,
  window: Window,
  states: [State; window_size],
  first: Hop,
  edit counter: Counter,
) -> Hop {
  require @can_count(first, counter)
  claim never panics
  claim terminates
  claim result.at >= window.size() and @can_count(result, counter)

  // Each lane but the first starts with a title, and is empty if there's none left.
  end = window.size()
  second = title_from(window, max(first.at, end / 4))
  third = title_from(window, max(second, end / 2))
  fourth = title_from(window, max(third, 3 * end / 4))
  row = @steps[end_state].row
  var a = first
  var b = Hop { at: second, row }
  var c = Hop { at: third, row }
  var d = Hop { at: fourth, row }
  while a.at < second and b.at < third and c.at < fourth and d.at < end {
    invariant @can_count(a, counter) and @can_count(b, counter)
    invariant @can_count(c, counter) and @can_count(d, counter)

    a = @hop(a, states, edit counter)
    b = @hop(b, states, edit counter)
    c = @hop(c, states, edit counter)
    d = @hop(d, states, edit counter)
  }

  var last = first
  for (lane, lane_end) in [(a, second), (b, third), (c, fourth), (d, end)] {
    if last.at >= end { break }
    last = lane
    while last.at < lane_end { last = @hop(last, states, edit counter) }
  }

  last
}

// Returns where the first title after `from` starts, or else the window's size.
fn title_from(window: Window, from: Size) -> Size {
  claim result <= window_size

  for at in from..window.size() {
    if window.inputs[at] == title_end { return at + 1 }
  }

  window.size()
}

inline fn Scanner.hop(self, from: Hop, states: [State; window_size], edit counter: Counter) -> Hop {
  step = @steps[states[from.at]]
  counter.add(Int(from.row) + step.piece)
  Hop { at: from.at + step.size, row: step.row }
}
