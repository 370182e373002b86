import random
import sim
import ./fixtures { symbols_of }
import ./plain { plain_encode }

// The uses of each pair that starts with a piece, in order.
fn listed(pairs: [Pair], end: Int) -> List<(Int, Int, Int)> {
  pairs
    .filter(pair => pair.first != end)
    .map(pair => (Int(pair.first), Int(pair.second), pair.uses))
}

test "pieces and their neighbours are counted within each title" {
  titles = ["ababc".bytes, "".bytes, "ab".bytes].list()
  expect listed(count_pieces(symbols_of(["ab", "a", "b", "c"]), [titles[..]]), 4)
    == [(0, 0, 1), (0, 3, 1), (0, 4, 1), (3, 4, 1)]
  expect listed(count_bytes([titles[..]]), 256)
    == [(97, 98, 3), (98, 97, 1), (98, 99, 1), (98, 256, 1), (99, 256, 1)]
}

// No title may have a byte that isn't a piece, so each code is a piece's position.
fn plain_pairs(pieces: [List<u8>], titles: [[u8]]) -> List<(Int, Int, Int)> {
  var uses = Map<(Int, Int), Int>()
  for title in titles {
    codes = plain_encode(pieces, title).map(code => Int(code)) + [pieces.size]
    for at in 1..codes.size { uses.increment((codes[at - 1], codes[at])) }
  }

  uses.map((pair, count) => (pair.0, pair.1, count)).sorted()
}

test "a title is counted the same wherever a window cuts it" {
  set_time_limit(120s)
  pieces = symbols_of(["a", "b", "aaaaaaaa", "abababab", "bab"])
  lead = List.filled(window_size - each(0..20), u8('a'))
  titles = [lead[..], "ababababab".bytes, "bbabababababababab".bytes].list()
  expect listed(count_pieces(pieces, [titles[..]]), pieces.size) == plain_pairs(pieces, titles)
}

test "titles of any size are counted as the plain version does, in any parts" (seed: u16) {
  set_time_limit(120s)
  var rng = random.new(seed)
  text = List.filled_by(3 * window_size, _ => [u8(0), 255][rng.below(2)])
  scraps = List.filled_by(12, _ => text[rng.below(999)..].first_items(1 + rng.below(8)).list())
  pieces = Set.of(scraps + [[0], [255]]).keys()

  var titles = List<[u8]>(), rest = text[..]
  longest = sim.one_of([3, 40, 200, text.size])
  while not rest.is_empty() {
    title = rest.first_items(rng.below(longest))
    titles.push(title)
    rest = rest[title.size..]
  }

  cut = rng.below(titles.size)
  expect listed(count_pieces(pieces, [titles[..cut], titles[cut..]]), pieces.size)
    == plain_pairs(pieces, titles)
}

test "the most pieces that there can be are told apart" {
  set_time_limit(120s)
  symbols = List.filled_by(255, code => concat(["1234567", [u8(code)]]))
  pieces = symbols + List.filled_by(256, byte => [u8(byte)])
  title = concat([symbols[254], [255], symbols[0]])
  expect listed(count_pieces(pieces, [[title[..]][..]]), 511)
    == [(0, 511, 1), (254, 510, 1), (510, 0, 1)]
}
