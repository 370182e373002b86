// Builds the machine's states from the symbols, and then its moves from those.
part of machine

// A state while the machine is built. If no symbol continues it with the next byte, it settles
// `settled` bytes of its output, and that byte is tried again in the `fallback` state.
data Node { output: [u8; max_output], size: OutputSize, settled: OutputSize, fallback: State }

// A state that is one whole step, and so has nothing left over when it's settled.
fn whole_step(written: [u8]) -> Node {
  var output = [u8(0); max_output]
  output[..written.size].copy_from(written)
  Node { output, size: u8(written.size), settled: u8(written.size), fallback: start_state }
}

data Edge { from: State, to: State }

// Shorter states come first. `edges` has, for each byte, the states that it makes longer. It leaves
// out the start, which every byte does.
type Trie { nodes: List<Node>, edges: List<List<Edge>> }

fn state_of(byte: Int) -> State { 1 + byte }

fn Trie.new(symbols: [List<u8>]) -> Trie {
  var trie = Trie { nodes: [whole_step([])], edges: List.filled(256, []) }
  for byte in 0..256 { trie.nodes.push(whole_step([escape, u8(byte)])) }
  for code, symbol in symbols {
    if symbol is [only] { trie.nodes[state_of(only)] = whole_step([u8(code)]) }
  }

  var reached = symbols.map(symbol => state_of(symbol[0]))
  for size in 2..=max_symbol_size {
    // Whole symbols go first, since one may also be the start of another.
    for code, symbol in symbols {
      if symbol.size == size {
        _ = trie.add(reached[code], symbol[size - 1], whole_step([u8(code)]))
      }
    }

    for code, symbol in symbols {
      if symbol.size <= size { continue }
      (from, byte) = (reached[code], symbol[size - 1])
      reached[code] = trie.child(from, byte) else trie.add(from, byte, trie.unfinished(from, byte))
    }
  }

  trie
}

fn Trie.add(edit self, from: State, byte: u8, node: Node) -> State {
  @edges[byte].push(Edge { from, to: @nodes.size })
  @nodes.push(node)
  @nodes.size - 1
}

fn Trie.child(self, from: State, byte: u8) -> State? {
  if from == start_state { return state_of(byte) }
  @edges[byte].last_where(edge => edge.from == from)?.to
}

// The state for `from` and one more byte, which together only start a symbol. If the rest of that
// symbol doesn't come, they're encoded as they would have been without this state.
fn Trie.unfinished(self, from: State, byte: u8) -> Node {
  var node = @nodes[from]
  loop {
    if @child(node.fallback, byte) is some(next) {
      rest = @nodes[next]
      size = node.settled + rest.size
      node.output[node.settled..size].copy_from(rest.output[..rest.size])
      return Node { ..node, size, fallback: next }
    }

    node.settled += @nodes[node.fallback].settled
    node.fallback = @nodes[node.fallback].fallback
  }
}

fn Trie.moves(self) -> List<Move> {
  sizes = @nodes.map(node => u16(node.size))
  var moves = List.filled(256 * @nodes.size + max_states, Move(0))
  for byte, edges in @edges {
    edit column = moves.chunk(byte, @nodes.size)
    fresh = move_to(state_of(byte))
    if edges.is_empty() {
      // Most bytes continue nothing, so they settle everything.
      for state, size in sizes { column[state] = fresh | size }
      continue
    }

    column[start_state] = fresh
    for edge in edges { column[edge.from] = move_to(edge.to) }
    for state, node in @nodes {
      (along_edge, by_fallback) = (column[state], column[node.fallback] + node.settled)
      column[state] = if along_edge != 0 { along_edge } else { by_fallback }
    }
  }

  moves
}
