// These differ in their tags, and some share a slot however many slots there are.
fn hash_for(kind: Int) -> u64 { (u64(kind % 3) << 62) | u64(kind) }

test "each lot is found by its hash, as the slots grow and the shelves fill" {
  set_time_limit(120s)
  var index = Index.new(shelf_size: each(1, 5, 64, 65, max_place))
  expect index.lots_like(0).is_empty()

  for count in 0..300 by each(1, batch_size, 77) {
    index.extend_to(count, lot => hash_for(lot % 7))
    expect index.count() == count
    lots = List.filled_by(count, lot => lot)
    for kind in 0..8 {
      expect index.lots_like(hash_for(kind)) == lots.filter(lot => lot % 7 == kind)
    }
  }
}

type Kind = Int where 0 <= it < 7
type Step = add(Kind?) | change(u8, Kind?)
type Steps = List<Step> where it.size <= 60

test "each lot is found by its last hash, after any additions and changes" (steps: Steps) {
  set_time_limit(120s)
  var index = Index.new(shelf_size: each(5, max_place))
  var hashes = List.filled_by(14, lot => some(hash_for(lot % 4)))
  index.extend_to(hashes.size, lot => hashes[lot])
  for step in steps {
    match step {
      :add(kind) => {
        hashes.push(kind.map(hash_for))
        index.extend_to(hashes.size, lot => hashes[lot])
      }
      :change(choice, kind) => {
        (lot, hash) = (Int(choice) % hashes.size, kind.map(hash_for))
        index.change(lot, hashes[lot], hash)
        hashes[lot] = hash
      }
    }

    lots = List.filled_by(hashes.size, lot => lot)
    for kind in 0..7 {
      expect index.lots_like(hash_for(kind)) == lots.filter(lot => hashes[lot] == hash_for(kind))
    }
  }
}

test "a hash depends on the size and on every byte" {
  var hashes = Set<u64>(), count = 0
  for size in 0..=70 {
    for marked in -1..size {
      hashes.add(hashed(List.filled_by(size, at => u8(Int(at == marked)))))
      count += 1
    }
  }

  expect hashes.size == count
}
