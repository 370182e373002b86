// Builds the machine's states from the symbols, and then its moves from those.
part of machine

// A state while the machine is built. If no symbol continues it with the next byte, it settles
// `settled` bytes of its output, and that byte is tried again in the `fallback` state.
data Node { output: [u8; max_output], size: OutputSize, settled: OutputSize, fallback: State }

// Whether this is the node for `text`, given the text of its fallback.
spec fn Node.is_for(self, symbols: [List<u8>], text: [u8], fallback: [u8]) -> Bool {
  if @output[..@size] != encoding(symbols, text) { return false }
  if text.is_empty() { return @settled == 0 }
  fallback == fallback_text(symbols, text) and @settled == fallback_codes(symbols, text).size
}

// A state that is one whole step, and so has nothing left over when it's settled.
fn whole_step(written: [u8]) -> Node {
  proved require written.size <= 2
  claim result.output[..result.size] == written
  claim result.settled == written.size and result.fallback == start_state

  var output = [u8(0); max_output]
  output[..written.size].copy_from(written)
  Node { output, size: u8(written.size), settled: u8(written.size), fallback: start_state }
}

// The number of states that every table has: the start, and then one for each byte.
const base_states = 1 + 256

data Edge { from: State, to: State }

// Shorter states come first. `edges` has, for each byte, the states that it makes longer. It leaves
// out the start, which every byte does. `texts` has the bytes that each state stands for.
type Trie {
  nodes: List<Node>,
  edges: List<List<Edge>>,
  symbols: ProofOnly<List<List<u8>>>,
  texts: ProofOnly<List<List<u8>>>,
}
  claim is_table(@symbols)
  claim base_states <= @nodes.size < max_states
    and @texts.size == @nodes.size
    and @edges.size == 256
  claim @texts[start_state] == []
    and every state in 1..base_states { @texts[state] == [u8(state - 1)] }
  claim every text in @texts { text.size <= max_symbol_size and is_state(@symbols, text) }
  claim every j in 0..@texts.size {
    every i in 0..j { @texts[i] != @texts[j] }
  }
  claim every state, node in @nodes {
    node.fallback < max(state, 1) and node.is_for(@symbols, @texts[state], @texts[node.fallback])
  }
  claim every byte in 0..256 { are_edges(@edges[byte], @texts, u8(byte)) }

// Whether these are just the edges on which `byte` makes one text into another.
spec fn are_edges(edges: [Edge], texts: [List<u8>], byte: u8) -> Bool {
  (every edge in edges {
    0 < edge.from < texts.size
      and edge.to < texts.size
      and texts[edge.to] == texts[edge.from] + [byte]
  })
    and every from in 1..texts.size {
      every to in 0..texts.size {
        if texts[to] == texts[from] + [byte] {
          any edge in edges { edge.from == from }
        }
      }
    }
}

// Whether `texts` has each start of a symbol, from two bytes up to this size.
spec fn has_starts(texts: [List<u8>], symbols: [List<u8>], size: Int) -> Bool {
  every symbol in symbols {
    every end in 2..min(size, symbol.size) + 1 { texts.has(symbol[..end]) }
  }
}

fn state_of(byte: Int) -> State { 1 + byte }

fn Trie.new(symbols: [List<u8>]) -> Trie {
  proved require is_table(symbols)
  claim never panics
  claim result.symbols == symbols and has_starts(result.texts, symbols, max_symbol_size)

  var trie = Trie.of_bytes(symbols)
  var reached = symbols.map(symbol => state_of(symbol[0]))
  for size in 2..max_symbol_size + 1 {
    // A new state falls back on shorter ones, so all of those have to be there first.
    invariant trie.symbols == symbols and trie.is_built_to(size - 1, reached)

    trie.add_states(symbols, size, edit reached)
  }

  trie
}

// Whether it has just the states of up to this size, and `reached` has the longest for each symbol
// that's longer.
spec fn Trie.is_built_to(self, size: Int, reached: [State]) -> Bool {
  size >= 1
    and @nodes.size <= base_states + max_symbols * (size - 1)
    and (every text in @texts { text.size <= size })
    and has_starts(@texts, @symbols, size)
    and reached.size == @symbols.size
    and every code, symbol in @symbols {
      if symbol.size > size { @stands_for(reached[code], symbol[..size]) }
    }
}

spec fn Trie.stands_for(self, state: State, text: [u8]) -> Bool {
  state < @texts.size and @texts[state] == text
}

// The start, and a state for each byte.
fn Trie.of_bytes(symbols: [List<u8>]) -> Trie {
  proved require is_table(symbols)
  claim never panics
  claim result.symbols == symbols and result.nodes.size == base_states

  var nodes: List<Node> = [whole_step([])]
  for byte in 0..256 {
    invariant nodes.size == 1 + byte
      and nodes[0].is_for(symbols, [], [])
      and nodes[0].fallback == start_state

    nodes.push(whole_step([escape, u8(byte)]))
  }

  for code, symbol in symbols {
    invariant nodes.size == base_states
      and nodes[0].is_for(symbols, [], [])
      and nodes[0].fallback == start_state
    invariant every byte in 0..256 {
      nodes[1 + byte].is_step(step_codes(symbols[..code], [u8(byte)]))
    }

    if symbol is [only] { nodes[state_of(only)] = whole_step([u8(code)]) }
  }

  spec texts =
    range_list(0, base_states).map(state => if state == 0 { [] } else { [u8.wrap(state - 1)] })
  prove every state in 1..base_states { nodes[state].is_step(step_codes(symbols, texts[state])) }
  prove every state in 1..base_states { nodes[state].is_for(symbols, texts[state], []) }
  Trie {
    nodes,
    edges: List.filled(256, []),
    symbols: proof_only(symbols),
    texts: proof_only(texts),
  }
}

spec fn Node.is_step(self, written: [u8]) -> Bool {
  @output[..@size] == written and @settled == written.size and @fallback == start_state
}

// Adds the states of one size.
fn Trie.add_states(edit self, symbols: [List<u8>], size: Int, edit reached: List<State>) {
  proved require symbols == @symbols
    and 2 <= size <= max_symbol_size
    and @is_built_to(size - 1, reached)
  claim never panics
  claim @symbols == symbols and @is_built_to(size, reached)

  spec before = @texts

  // Whole symbols go first, since one may also be the start of another.
  for code, symbol in symbols {
    invariant @symbols == symbols and before.is_prefix_of(@texts)
    invariant @nodes.size == before.size + symbols[..code].count(each => each.size == size)
    invariant every state in before.size..@texts.size {
      @texts[state].size == size and symbols[..code].has(@texts[state])
    }

    invariant every done in 0..code {
      if symbols[done].size == size { @texts.has(symbols[done]) }
    }

    if symbol.size == size {
      proof symbol_is_one_step(symbols, code)
      prove @texts[reached[code]] + [symbol[size - 1]] == symbol
      _ = @add(reached[code], symbol[size - 1], whole_step([u8(code)]))
    }
  }

  for code, symbol in symbols {
    invariant @symbols == symbols and before.is_prefix_of(@texts) and reached.size == symbols.size
    invariant @nodes.size <= before.size + code + symbols[code..].count(each => each.size == size)
    invariant every text in @texts { text.size <= size }
    invariant every each in symbols {
      if each.size == size { @texts.has(each) }
    }

    invariant every done in 0..code {
      if symbols[done].size > size { @stands_for(reached[done], symbols[done][..size]) }
    }

    invariant every later in code..symbols.size { reached[later] == (old reached)[later] }

    if symbol.size <= size { continue }
    (from, byte) = (reached[code], symbol[size - 1])
    prove @texts[from] + [byte] == symbol[..size]
    prove symbol.starts_with(symbol[..size])
    prove has_starts(@texts, symbols, size - 1)
    reached[code] = @child(from, byte) else @add(from, byte, @unfinished(from, byte))
  }
}

// Adds the state for `from` and one more byte. No state may be longer than that.
fn Trie.add(edit self, from: State, byte: u8, node: Node) -> State {
  proved require 0 < from < @nodes.size and node.fallback < @nodes.size < max_states - 1
  spec text = (old @texts)[from] + [byte]
  proved require is_state(@symbols, text) and node.is_for(@symbols, text, @texts[node.fallback])
  proved require every other in @texts { other != text and other.size <= text.size }
  claim never panics
  claim result == old @nodes.size and @texts == old @texts + [text] and @symbols == old @symbols

  @edges[byte].push(Edge { from, to: @nodes.size })
  @nodes.push(node)
  @texts = proof_only(@texts + [text])
  @nodes.size - 1
}

fn Trie.child(self, from: State, byte: u8) -> State? {
  proved require from < @nodes.size
  claim never panics
  claim match result {
    some(next) => next < @nodes.size and @texts[next] == @texts[from] + [byte]
    none => not @texts.has(@texts[from] + [byte])
  }

  if from == start_state { return state_of(byte) }
  @edges[byte].last_where(edge => edge.from == from)?.to
}

// The state for `from` and one more byte, which together only start a symbol. If the rest of that
// symbol doesn't come, they're encoded as they would have been without this state.
fn Trie.unfinished(self, from: State, byte: u8) -> Node {
  proved require 0 < from < @nodes.size and @texts[from].size < max_symbol_size
  spec text = @texts[from] + [byte]
  proved require has_starts(@texts, @symbols, text.size - 1) and not @symbols.has(text)
  claim never panics
  claim result.fallback < @nodes.size and result.is_for(@symbols, text, @texts[result.fallback])

  var node = @nodes[from]
  proof falls_back(@symbols, @texts[from], byte)
  loop {
    spec shorter = @texts[node.fallback]

    // A state only ever falls back on a shorter one.
    invariant shorter.size < @texts[from].size
    invariant node.output[node.settled..node.size] == encoding(@symbols, shorter)
    invariant fallback_text(@symbols, text) == pending(@symbols, shorter + [byte])
    invariant fallback_codes(@symbols, text)
      == node.output[..node.settled] + settled(@symbols, shorter + [byte])
    decreases node.fallback

    if @child(node.fallback, byte) is some(next) {
      rest = @nodes[next]
      prove encoding(@symbols, text) == node.output[..node.settled] + rest.output[..rest.size]
      proof at_most_doubles(@symbols, text)
      size = node.settled + rest.size
      node.output[node.settled..size].copy_from(rest.output[..rest.size])
      return Node { ..node, size, fallback: next }
    }

    proof has_every_state(@texts, @symbols, text.size - 1, shorter + [byte])
    proof moves_by_fallback(@symbols, shorter, byte)
    node.settled += @nodes[node.fallback].settled
    node.fallback = @nodes[node.fallback].fallback
  }
}

proof fn has_every_state(texts: [List<u8>], symbols: [List<u8>], size: Int, text: [u8]) {
  require has_starts(texts, symbols, size), text.size >= 2
  claim if is_state(symbols, text) and text.size <= size { texts.has(text) }
}

fn Trie.moves(self) -> List<Move> {
  proved require has_starts(@texts, @symbols, max_symbol_size)
  claim never panics
  claim result.size == 256 * @nodes.size + max_states
  claim every byte in 0..256 {
    is_column(result, byte * @nodes.size, @symbols, @texts, u8(byte))
  }

  sizes = @nodes.map(node => u16(node.size))
  var moves = List.filled(256 * @nodes.size + max_states, Move(0))
  for byte in 0..256 {
    @write_column(u8(byte), sizes, edit moves.chunk(byte, @nodes.size))
  }

  moves
}

// Writes each state's move on one byte. `sizes` has the size of each state's output.
inline fn Trie.write_column(self, byte: u8, sizes: [u16], edit column: [Move]) {
  proved require has_starts(@texts, @symbols, max_symbol_size)
  proved require sizes.size == @nodes.size
    and every state, size in sizes { size == @nodes[state].size }
  proved require column.size == @nodes.size and every move in column { move == 0 }
  claim never panics
  claim is_column(column, 0, @symbols, @texts, byte)

  edges = @edges[byte]
  fresh = move_to(state_of(byte))
  if edges.is_empty() {
    // Most bytes continue nothing, so they settle everything.
    for state, size in sizes {
      invariant every done in 0..state { column[done] == fresh + sizes[done] }

      column[state] = fresh | size
    }

    prove every state in 0..@nodes.size {
      is_move(column[state], @symbols, @texts, state, byte)
    } by {
      settles_everything(self, state, byte)
    }

    return
  }

  column[start_state] = fresh
  for at, edge in edges {
    invariant column[start_state] == fresh
    invariant every state, move in column {
      move == 0 or is_move(move, @symbols, @texts, state, byte)
    }

    invariant every done in 0..at { column[edges[done].from] != 0 }

    column[edge.from] = move_to(edge.to)
  }

  spec along_edges = column
  for state, node in @nodes {
    invariant every done in 0..state { is_move(column[done], @symbols, @texts, done, byte) }
    invariant every later in state..column.size { column[later] == along_edges[later] }

    proof if column[state] == 0 { has_no_edge(self, state, byte) }
    proof if state > 0 { inherits_move(self, state, byte, column[node.fallback]) }
    (along_edge, by_fallback) = (column[state], column[node.fallback] + node.settled)
    column[state] = if along_edge != 0 { along_edge } else { by_fallback }
  }
}

// Without an edge, a byte doesn't make a state longer.
proof fn has_no_edge(trie: Trie, state: Int, byte: u8) {
  require has_starts(trie.texts, trie.symbols, max_symbol_size), 0 < state < trie.nodes.size
  require every edge in trie.edges[byte] { edge.from != state }
  claim not is_state(trie.symbols, trie.texts[state] + [byte])
}

// The state then has its fallback's move, and settles its own part first.
proof fn inherits_move(trie: Trie, state: Int, byte: u8, move: Move) {
  require 0 < state < trie.nodes.size

  spec node = trie.nodes[state]

  require is_move(move, trie.symbols, trie.texts, node.fallback, byte)

  claim Int(move) % state_unit + node.settled <= max_output
  claim if not is_state(trie.symbols, trie.texts[state] + [byte]) {
    is_move(Int(move) + node.settled, trie.symbols, trie.texts, state, byte)
  }

  if not is_state(trie.symbols, trie.texts[state] + [byte]) {
    moves_by_fallback(trie.symbols, trie.texts[state], byte)
  }
}

proof fn settles_everything(trie: Trie, state: Int, byte: u8) {
  require has_starts(trie.texts, trie.symbols, max_symbol_size), 0 <= state < trie.nodes.size
  require trie.edges[byte].is_empty()
  decreases state
  claim pending(trie.symbols, trie.texts[state] + [byte]) == [byte]
  claim settled(trie.symbols, trie.texts[state] + [byte]).size == trie.nodes[state].size

  if state > 0 {
    moves_by_fallback(trie.symbols, trie.texts[state], byte)
    settles_everything(trie, trie.nodes[state].fallback, byte)
  }
}
