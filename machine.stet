// Finds longest matches with a state machine, which takes one lookup and no branch for each byte.
//
// A state is the bytes that have been read but aren't settled, since they may be the start of a
// longer symbol. So there's a state for each single byte, and for each start of a symbol. Its
// output is how those bytes are encoded if the title ends there. Each move writes the old state's
// output, and keeps as much of it as the new byte has settled. The next move overwrites the rest.
//
// This is the matcher of Song et al., "Fast WordPiece Tokenization" (2021), with its failure links
// followed ahead of time.
import ./format { escape, max_symbol_size, max_symbols }

// There's the start, a state for each byte, and at most seven more for each symbol.
const max_states = 1 << 11

pub type State = Int where 0 <= it < max_states

pub const start_state: State = 0

// A state has at most eight bytes, and each is written as at most two.
pub const max_output = 2 * max_symbol_size

type OutputSize = u8 where it <= max_output

// The next state, and in the low five bits how much output is settled. Wider moves are slower,
// since fewer of them fit in the cache.
type Move = u16

fn move_to(state: State) -> Move { u16(state << 5) }

// The move from a state on a byte is `moves[byte * state_count + state]`. The lists are padded, so
// that no lookup needs a guard.
pub type Machine {
  state_count: State,
  moves: List<Move>,
  outputs: List<[u8; max_output]>,
  output_sizes: List<OutputSize>,
}
  where moves.size == 256 * state_count + max_states
    and outputs.size == max_states
    and output_sizes.size == max_states

pub fn Machine.new(symbols: [List<u8>]) -> Machine {
  require symbols.size <= max_symbols

  trie = Trie.new(symbols)
  var outputs = trie.nodes.map(node => node.output)
  var output_sizes = trie.nodes.map(node => node.size)
  moves = trie.moves()
  outputs.grow_to(max_states, [0; max_output])
  output_sizes.grow_to(max_states, 0)
  Machine { state_count: trie.nodes.size, moves, outputs, output_sizes }
}

// A place in a title: the state there, and how many bytes of output are settled.
pub data Cursor { state: State = start_state, end: Size = 0 }

inline fn Machine.move(self, state: State, byte: u8) -> Move {
  @moves[Int(byte) * @state_count..][state]
}

// Returns the state after a byte, and writes nothing.
pub inline fn Machine.skim(self, state: State, byte: u8) -> State { @move(state, byte) >> 5 }

// Reads a byte. There has to be room for a whole output after the cursor.
pub inline fn Machine.read(self, at: Cursor, byte: u8, edit room: [u8]) -> Cursor {
  room[at.end..at.end + max_output].copy_from(@outputs[at.state])
  move = @move(at.state, byte)
  Cursor { state: move >> 5, end: at.end + (move & 31) }
}

// Ends the title, and returns the size of all the output.
pub inline fn Machine.finish(self, at: Cursor, edit room: [u8]) -> Size {
  room[at.end..at.end + max_output].copy_from(@outputs[at.state])
  at.end + @output_sizes[at.state]
}

// A state while the machine is built. If no symbol continues it with the next byte, it settles
// `settled` bytes of its output, and that byte is tried again in the `fallback` state.
data Node { output: [u8; max_output], size: OutputSize, settled: OutputSize, fallback: State }

// A state that is one whole step, and so has nothing left over when it's settled.
fn whole_step(written: [u8]) -> Node {
  var output = [u8(0); max_output]
  output[..written.size].copy_from(written)
  Node { output, size: u8(written.size), settled: u8(written.size), fallback: start_state }
}

data Edge { from: State, to: State }

// Shorter states come first. `edges` has, for each byte, the states that it makes longer. It leaves
// out the start, which every byte does.
type Trie { nodes: List<Node>, edges: List<List<Edge>> }

fn state_of(byte: Int) -> State { 1 + byte }

fn Trie.new(symbols: [List<u8>]) -> Trie {
  var trie = Trie { nodes: [whole_step([])], edges: List.filled(256, []) }
  for byte in 0..256 { trie.nodes.push(whole_step([escape, u8(byte)])) }
  for code, symbol in symbols {
    if symbol is [only] { trie.nodes[state_of(only)] = whole_step([u8(code)]) }
  }

  var reached = symbols.map(symbol => state_of(symbol[0]))
  for size in 2..=max_symbol_size {
    // Whole symbols go first, since one may also be the start of another.
    for code, symbol in symbols {
      if symbol.size == size {
        _ = trie.add(reached[code], symbol[size - 1], whole_step([u8(code)]))
      }
    }

    for code, symbol in symbols {
      if symbol.size <= size { continue }
      (from, byte) = (reached[code], symbol[size - 1])
      reached[code] = trie.child(from, byte) else trie.add(from, byte, trie.unfinished(from, byte))
    }
  }

  trie
}

fn Trie.add(edit self, from: State, byte: u8, node: Node) -> State {
  @edges[byte].push(Edge { from, to: @nodes.size })
  @nodes.push(node)
  @nodes.size - 1
}

fn Trie.child(self, from: State, byte: u8) -> State? {
  if from == start_state { return state_of(byte) }
  @edges[byte].last_where(edge => edge.from == from)?.to
}

// The state for `from` and one more byte, which together only start a symbol. If the rest of that
// symbol doesn't come, they're encoded as they would have been without this state.
fn Trie.unfinished(self, from: State, byte: u8) -> Node {
  var node = @nodes[from]
  loop {
    if @child(node.fallback, byte) is some(next) {
      rest = @nodes[next]
      size = node.settled + rest.size
      node.output[node.settled..size].copy_from(rest.output[..rest.size])
      return Node { ..node, size, fallback: next }
    }

    node.settled += @nodes[node.fallback].settled
    node.fallback = @nodes[node.fallback].fallback
  }
}

fn Trie.moves(self) -> List<Move> {
  sizes = @nodes.map(node => u16(node.size))
  var moves = List.filled(256 * @nodes.size + max_states, Move(0))
  for byte, edges in @edges {
    edit column = moves.chunk(byte, @nodes.size)
    fresh = move_to(state_of(byte))
    if edges.is_empty() {
      // Most bytes continue nothing, so they settle everything.
      for state, size in sizes { column[state] = fresh | size }
      continue
    }

    column[start_state] = fresh
    for edge in edges { column[edge.from] = move_to(edge.to) }
    for state, node in @nodes {
      (along_edge, by_fallback) = (column[state], column[node.fallback] + node.settled)
      column[state] = if along_edge != 0 { along_edge } else { by_fallback }
    }
  }

  moves
}
