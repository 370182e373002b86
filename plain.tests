// Slow and plain versions of the encoder, the decoder and training, for tests to compare the real
// ones with. They share no code with those.

// The plain encoder, written from the spec's words.
pub fn plain_encode(symbols: [List<u8>], title: [u8]) -> List<u8> {
  var codes = List<u8>(), rest = title
  while not rest.is_empty() {
    var code = 255, size = 0
    for index, symbol in symbols {
      if symbol.size > size and rest.starts_with(symbol) { (code, size) = (index, symbol.size) }
    }

    codes.push(u8(code))
    if size == 0 { codes.push(rest[0]) }
    rest = rest[max(size, 1)..]
  }

  codes
}

// The plain decoder, which returns none for what the real one has to refuse.
pub fn plain_decode(symbols: [List<u8>], codes: [u8]) -> List<u8>? {
  var title = List<u8>(), is_literal = false
  for byte in codes {
    if is_literal { title.push(byte) } else if byte != 255 { title.extend(try symbols.get(byte)) }

    is_literal = not is_literal and byte == 255
  }

  if is_literal { none } else { title }
}

// A symbol's piece is numbered by its code, and an escaped byte's by 256 more than the byte.
const first_escaped = 256
const piece_count = 512

// How often each piece was used, and how often each was followed by each other in the same title.
data Counts { pieces: List<Int>, pairs: Map<(Int, Int), Int> }

// A possible symbol, which is a piece alone or joined to the one after it.
data Candidate { first: Int, second: Int?, size: Int, uses: Int }

pub fn plain_learn_symbols(sample: [[u8]], rounds: Size) -> List<List<u8>> {
  var symbols = List<List<u8>>()
  for _ in 0..rounds {
    symbols = choose_symbols(symbols, count_pieces(symbols, sample))
  }

  symbols
}

fn count_pieces(symbols: [List<u8>], sample: [[u8]]) -> Counts {
  var counts = Counts { pieces: List.filled(piece_count, 0), pairs: Map() }
  for title in sample {
    codes = plain_encode(symbols, title)
    var at = 0, previous: Int? = none
    while at < codes.size {
      is_escaped = codes[at] == 255
      piece = if is_escaped { first_escaped + Int(codes[at + 1]) } else { Int(codes[at]) }
      counts.pieces[piece] += 1
      if previous is some(before) { counts.pairs.increment((before, piece)) }
      previous = piece
      at += if is_escaped { 2 } else { 1 }
    }
  }

  counts
}

// Chooses greedily. Overlapping candidates, such as "maho" and "hoga", can't both cover the same
// text, so each join that's chosen uses up its pieces and lowers the others' gains.
fn choose_symbols(symbols: [List<u8>], counts: Counts) -> List<List<u8>> {
  var queue = candidates(symbols, counts), unjoined = copy counts.pieces, chosen = Set<List<u8>>()
  while chosen.size < 255 and queue.pop(gains_more) is some(best) {
    uses = best.uses_left(counts, unjoined)
    if uses < best.uses {
      queue.push(Candidate { ..best, uses }, gains_more)
      continue
    }

    var symbol = piece_bytes(symbols, best.first)
    if best.second is some(second) {
      symbol.append(piece_bytes(symbols, second))

      // The uses are an estimate, and a piece that's joined to itself can have too few to give.
      for piece in [best.first, second] { unjoined[piece] = max(unjoined[piece] - uses, 0) }
    }

    chosen.add(symbol)
  }

  // A small sample leaves codes to spare. Its single bytes get them, for the sake of other titles.
  for byte in chosen.keys().flatten() {
    if chosen.size < 255 { chosen.add([byte]) }
  }

  chosen.keys()
}

fn candidates(symbols: [List<u8>], counts: Counts) -> Heap<Candidate> {
  var used = List<(Int, Int)>()
  for piece, uses in counts.pieces {
    if uses > 0 { used.push((piece, piece_bytes(symbols, piece).size)) }
  }

  var queue = Heap<Candidate>()
  for (first, first_size) in used {
    alone = Candidate { first, second: none, size: first_size, uses: counts.pieces[first] }
    queue.push(alone, gains_more)

    // A pair that's too long isn't cut to fit, since that fills the table with overlapping scraps.
    for (second, second_size) in used {
      size = first_size + second_size
      uses = counts.pairs.get((first, second)) else 0
      if uses > 0 and size <= 8 {
        queue.push(Candidate { first, second, size, uses }, gains_more)
      }
    }
  }

  queue
}

fn piece_bytes(symbols: [List<u8>], piece: Int) -> List<u8> {
  if piece < first_escaped { symbols[piece] } else { [u8(piece - first_escaped)] }
}

// Estimates how often a candidate would be used, given how many of each piece are still unjoined.
fn Candidate.uses_left(self, counts: Counts, unjoined: [Int]) -> Int {
  // A single byte keeps its full count, since it's what a title falls back on when no join fits.
  second = @second else return if @size == 1 { @uses } else { unjoined[@first] }

  share = F64(unjoined[@first]) / F64(counts.pieces[@first])
    * (F64(unjoined[second]) / F64(counts.pieces[second]))
  estimate = F64(counts.pairs.get((@first, second)) else 0) * share
  estimate.round().to_int() else panic("a share of a count is an Int")
}

// The bytes that a candidate would cover. A single byte counts as two, which is what it costs to
// escape it.
fn Candidate.gain(self) -> Int { @uses * max(@size, 2) }

fn gains_more(a: Candidate, b: Candidate) -> Bool { a.gain() > b.gain() }
