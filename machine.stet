// Finds longest matches with a state machine, which takes one lookup and no branch for each byte.
//
// A state is the bytes that have been read but aren't settled, since they may be the start of a
// longer symbol. So there's a state for each single byte, and for each start of a symbol. Its
// output is how those bytes are encoded if the title ends there. Each move writes the old state's
// output, and keeps as much of it as the new byte has settled. The next move overwrites the rest.
//
// This is the matcher of Song et al., "Fast WordPiece Tokenization" (2021), with its failure links
// followed ahead of time.
import ./format { encoding, escape, is_table, max_symbol_size, max_symbols }
import ./proofs/format_laws { at_most_doubles }
import ./proofs/settling {
  fallback_codes, fallback_text, falls_back, is_state, moves_by_fallback, pending, settled,
  settles_old_output, step_codes, symbol_is_one_step,
}

part trie

// There's the start, a state for each byte, and at most seven more for each symbol.
const max_states = 1 << 11

pub type State = Int where 0 <= it < max_states

pub const start_state: State = 0

// A state has at most eight bytes, and each is written as at most two.
pub const max_output = 2 * max_symbol_size

type OutputSize = u8 where it <= max_output

// A move is the next state times `state_unit`, plus how much output is settled. Wider moves are
// slower, since fewer of them fit in the cache.
type Move = u16

// The settled size is at most `max_output`, which takes this many bits. A State fills the rest.
const settled_bits = 5
const state_unit = 1 << settled_bits

fn move_to(state: State) -> Move { u16(state << settled_bits) }

inline fn next_state(move: Move) -> State { move >> settled_bits }

inline fn settled_size(move: Move) -> Size { move & (state_unit - 1) }

// Whether this is the right move from a state on a byte. `texts` has what each state stands for.
spec fn is_move(move: Int, symbols: [List<u8>], texts: [List<u8>], state: Int, byte: u8) -> Bool {
  if not (0 <= state < texts.size) { return false }
  text = texts[state] + [byte]
  0 <= move / state_unit < texts.size
    and texts[move / state_unit] == pending(symbols, text)
    and move % state_unit == settled(symbols, text).size
}

// Whether `moves` has each state's move on a byte, from `start` on.
spec fn is_column(
  moves: [Move],
  start: Int,
  symbols: [List<u8>],
  texts: [List<u8>],
  byte: u8,
) -> Bool {
  0 <= start <= moves.size - texts.size
    and every state in 0..texts.size { is_move(moves[start + state], symbols, texts, state, byte) }
}

// The move from a state on a byte is `moves[byte * state_count + state]`. The lists are padded, so
// that no lookup needs a guard.
pub type Machine {
  state_count: State,
  moves: List<Move>,
  outputs: List<[u8; max_output]>,
  output_sizes: List<OutputSize>,
  pub readonly symbols: ProofOnly<List<List<u8>>>,
  pub readonly texts: ProofOnly<List<List<u8>>>,
}
  where moves.size == 256 * state_count + max_states
    and outputs.size == max_states
    and output_sizes.size == max_states
  claim @texts.size == @state_count > 0 and @texts[start_state] == []
  claim every text in @texts { text.size <= max_symbol_size and is_state(@symbols, text) }
  claim every state, text in @texts {
    @outputs[state][..@output_sizes[state]] == encoding(@symbols, text)
  }
  claim every byte in 0..256 {
    is_column(@moves, byte * @state_count, @symbols, @texts, u8(byte))
  }

pub fn Machine.new(symbols: [List<u8>]) -> Machine {
  require symbols.size <= max_symbols
  proved require is_table(symbols)
  claim result.symbols == symbols

  trie = Trie.new(symbols)
  var outputs = trie.nodes.map(node => node.output)
  var output_sizes = trie.nodes.map(node => node.size)
  moves = trie.moves()
  outputs.grow_to(max_states, [0; max_output])
  output_sizes.grow_to(max_states, 0)
  Machine {
    state_count: trie.nodes.size,
    moves,
    outputs,
    output_sizes,
    symbols: trie.symbols,
    texts: trie.texts,
  }
}

// A place in a title: the state there, and how many bytes of output are settled.
pub data Cursor { state: State = start_state, end: Size = 0 }

// Whether the cursor is where reading `text` leaves it, with its output in `room` from `start` on.
pub spec fn Machine.has_read(self, text: [u8], at: Cursor, room: [u8], start: Int) -> Bool {
  at.state < @texts.size
    and @texts[at.state] == pending(@symbols, text)
    and 0 <= start <= at.end <= room.size
    and room[start..at.end] == settled(@symbols, text)
}

inline fn Machine.move(self, state: State, byte: u8) -> Move {
  proved require state < @texts.size
  claim is_move(result, @symbols, @texts, state, byte)

  @moves[Int(byte) * @state_count..][state]
}

// Returns the state after a byte, and writes nothing.
pub inline fn Machine.skim(self, state: State, byte: u8) -> State {
  proved require state < @texts.size
  claim result < @texts.size

  next_state(@move(state, byte))
}

// Reads a byte. There has to be room for a whole output after the cursor.
pub inline fn Machine.read(self, at: Cursor, byte: u8, edit room: [u8]) -> Cursor {
  proved require at.state < @texts.size and at.end + max_output <= room.size
  spec text = @texts[at.state] + [byte]
  claim result.state < @texts.size and @texts[result.state] == pending(@symbols, text)
  claim at.end <= result.end <= at.end + max_output
    and room[at.end..result.end] == settled(@symbols, text)
  claim room[..at.end] == (old room)[..at.end]
  claim room[at.end + max_output..] == (old room)[at.end + max_output..]

  proof settles_old_output(@symbols, @texts[at.state], byte)
  room[at.end..at.end + max_output].copy_from(@outputs[at.state])
  move = @move(at.state, byte)
  Cursor { state: next_state(move), end: at.end + settled_size(move) }
}

// Ends the title, and returns the size of all the output.
pub inline fn Machine.finish(self, at: Cursor, edit room: [u8]) -> Size {
  proved require at.state < @texts.size and at.end + max_output <= room.size
  claim result <= room.size
    and room[..result] == (old room)[..at.end] + encoding(@symbols, @texts[at.state])

  room[at.end..at.end + max_output].copy_from(@outputs[at.state])
  at.end + @output_sizes[at.state]
}
