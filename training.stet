// Learns a table's symbols from a sample.
//
// It starts with none. Each round encodes the sample with the symbols so far, and counts each piece
// and each pair of neighbouring pieces. The pieces and joined pairs that gain the most become the
// next round's symbols. A piece is a symbol or an escaped byte.
import ./counting { count_bytes, count_pieces }
import ./format { is_table, max_symbol_size, max_symbols }
import ./pairs { Pair }

// A possible symbol, which is a piece alone or joined to the one after it, and how often it was
// seen.
data Candidate { first: u16, second: u16?, size: u8, seen: Int }

// A candidate's position in their list, and the bytes that it's now expected to cover.
data Offer { candidate: Size, gain: Size }

pub fn learn_symbols(sample: [[u8]], rounds: Size) -> List<List<u8>> {
  claim is_table(result)

  if rounds == 0 { return [] }

  // In the first round, every byte is escaped.
  parts = split(sample)
  bytes = List<List<u8>>.filled_by(256, byte => [u8(byte)])
  byte_pairs = count_bytes(parts)
  byte_totals = totals_of(bytes, byte_pairs)
  alphabet = bytes.filter(piece => byte_totals[piece[0]] > 0)
  var symbols = choose_symbols(bytes, byte_pairs)
  for _ in 1..rounds {
    invariant is_table(symbols)

    singles = symbols.filter(symbol => symbol.size == 1).flatten()
    escaped = alphabet.filter(piece => not singles.has(piece[0]))
    pieces = (copy symbols) + escaped
    next = choose_symbols(pieces, count_pieces(pieces, parts))

    // If a round changes nothing, neither would the rest.
    if next == symbols { break }
    symbols = next
  }

  symbols
}

// More parts share the cores better, but each has its own counts to clear and add up. So their
// number grows slowly: 4 for half a megabyte, and 40 for fifty.
fn split(sample: [[u8]]) -> List<[[u8]]> {
  claim result.flat_map(part => part) == sample

  count = max((sample.sum(title => title.size) / 32_000).isqrt(), 1)
  sample.chunks(max(sample.size.ceil_div(count), 1)).list()
}

// Returns how often each piece was used. Each use is followed by a piece or by its title's end.
fn totals_of(pieces: [List<u8>], pairs: [Pair]) -> List<Int> {
  var totals = List.filled(pieces.size, 0)
  for pair in pairs {
    if pair.first < pieces.size { totals[pair.first] += pair.uses }
  }

  totals
}

// Chooses greedily. Overlapping candidates, such as "maho" and "hoga", can't both cover the same
// text, so each join that's chosen uses up its pieces and lowers the others' gains.
fn choose_symbols(pieces: [List<u8>], pairs: [Pair]) -> List<List<u8>> {
  proved require every piece in pieces { 1 <= piece.size <= max_symbol_size }
  claim is_table(result)

  totals = totals_of(pieces, pairs)
  candidates = candidates_among(pieces, pairs, totals)
  var queue = Heap<Offer>(), unjoined = copy totals, chosen = Set<List<u8>>()
  for position, candidate in candidates {
    queue.push(Offer { candidate: position, gain: candidate.gain(candidate.seen) }, gains_more)
  }

  while chosen.size < max_symbols and queue.pop(gains_more) is some(offer) {
    // An offer is only put back with a lower gain.
    decreases (queue.items().size, queue.items().sum(each => each.gain))

    best = candidates[offer.candidate]
    uses = best.uses_left(totals, unjoined)
    if best.gain(uses) < offer.gain {
      queue.push(Offer { ..offer, gain: best.gain(uses) }, gains_more)
      continue
    }

    var symbol = copy pieces[best.first]
    if best.second is some(second) {
      symbol.extend(pieces[second])

      // The uses are an estimate, and a piece that's joined to itself can have too few to give.
      for piece in [best.first, second] { unjoined[piece] = max(unjoined[piece] - uses, 0) }
    }

    chosen.add(symbol)
  }

  // A small sample leaves codes to spare. Its single bytes get them, for the sake of other titles.
  for byte in chosen.keys().flatten() {
    invariant could_be_table(chosen)

    if chosen.size < max_symbols { chosen.add([byte]) }
  }

  chosen.keys()
}

// A Set's keys are all different, which is the rest of what a table needs.
spec fn could_be_table(chosen: Set<List<u8>>) -> Bool {
  chosen.size <= max_symbols and every symbol in chosen { 1 <= symbol.size <= max_symbol_size }
}

// Whether a candidate's pieces are in the list, and aren't too long together.
spec fn Candidate.fits(self, pieces: [List<u8>]) -> Bool {
  second = @second else return @first < pieces.size
  @first < pieces.size
    and second < pieces.size
    and pieces[@first].size + pieces[second].size <= max_symbol_size
}

// Their order decides ties, and so which table a sample gives.
fn candidates_among(pieces: [List<u8>], pairs: [Pair], totals: [Int]) -> List<Candidate> {
  claim every candidate in result { candidate.fits(pieces) }

  var candidates = List<Candidate>(), previous: u16? = none
  for pair in pairs {
    Pair { first, second, uses } = pair
    piece = pieces.get(first) else break
    if previous != first {
      candidates.push(Candidate { first, second: none, size: u8(piece.size), seen: totals[first] })
      previous = first
    }

    // A pair that's too long isn't cut to fit, since that fills the table with overlapping scraps.
    size = piece.size + (pieces.get(second) else continue).size
    if size <= max_symbol_size {
      candidates.push(Candidate { first, second, size: u8(size), seen: uses })
    }
  }

  candidates
}

// Estimates how often a candidate would be used, given how many of each piece are still unjoined.
fn Candidate.uses_left(self, totals: [Int], unjoined: [Int]) -> Int {
  // A single byte keeps its full count, since it's what a title falls back on when no join fits.
  second = @second else return if @size == 1 { @seen } else { unjoined[@first] }

  share =
    F64(unjoined[@first]) / F64(totals[@first]) * (F64(unjoined[second]) / F64(totals[second]))
  (F64(@seen) * share).round().to_int() else panic("a share of a count is an Int")
}

// The bytes that a candidate would cover. A single byte counts as two, which is what it costs to
// escape it.
fn Candidate.gain(self, uses: Int) -> Int { uses * max(@size, 2) }

fn gains_more(a: Offer, b: Offer) -> Bool { a.gain > b.gain }
