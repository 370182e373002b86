// These encodings differ in their tags, and some share a slot while there are up to 256 slots,
// which is the most that these tests reach.
const kinds: List<List<u8>> = List.filled_by(8, kind => encoding_for(kind))

fn encoding_for(kind: Int) -> List<u8> {
  var guess: u32 = 0
  loop {
    hash = hashed(guess.le_bytes())
    if hash >> 56 == u64(kind % 3) << 6 and hash % 8 == u64(kind) { return guess.le_bytes().list() }
    guess += 1
  }
}

fn hash_for(kind: Int) -> u64 { hashed(kinds[kind]) }

fn codes_for(kind: Int?) -> [u8]? { kinds[try kind][..] }

test "each lot is found by its hash, as the slots grow and the shelves fill" {
  set_time_limit(120s)
  var index = Index.new(shelf_size: each(1, 5, 64, 65, max_place))
  expect index.lots_like(0).is_empty()

  var kept = Store.new()
  for count in 0..300 by each(1, batch_size, 77) {
    for lot in index.count()..count { kept.add_codes(codes_for(lot % 7)) }
    index.update(kept)
    expect index.count() == count
    lots = List.filled_by(count, lot => lot)
    for kind in 0..8 {
      expect index.lots_like(hash_for(kind)) == lots.filter(lot => lot % 7 == kind)
    }
  }
}

type Kind = Int where 0 <= it < 7
type Step = add(Kind?) | change(u8, Kind?)
type Steps = List<Step> where it.size <= 60

test "each lot is found by its last hash, after any additions and changes" (steps: Steps) {
  set_time_limit(120s)
  var index = Index.new(shelf_size: each(5, max_place))
  var model = List.filled_by(14, lot => some(lot % 4)), kept = Store.new()
  for kind in model { kept.add_codes(codes_for(kind)) }
  index.update(kept)
  for step in steps {
    match step {
      :add(kind) => {
        model.push(kind)
        kept.add_codes(codes_for(kind))
        index.update(kept)
      }
      :change(choice, kind) => {
        lot = Int(choice) % model.size
        index.change(lot, model[lot].map(hash_for), kind.map(hash_for))
        kept.change(lot, codes_for(kind))
        model[lot] = kind
      }
    }

    lots = List.filled_by(model.size, lot => lot)
    for kind in 0..7 {
      expect index.lots_like(hash_for(kind)) == lots.filter(lot => model[lot] == kind)
    }
  }
}

test "a hash depends on the size and on every byte" {
  var hashes = Set<u64>(), count = 0
  for size in 0..=70 {
    for marked in -1..size {
      hashes.add(hashed(List.filled_by(size, at => u8(Int(at == marked)))))
      count += 1
    }
  }

  expect hashes.size == count
}
