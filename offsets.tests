test "offsets read back on both sides of 4 GiB, and after a jump over several multiples of it" {
  expected = [0, 0, 7, span - 1, span, span, span + 1, 4 * span + 2, 5 * span - 1, 5 * span]
  var offsets = Offsets.new()
  for offset in expected { offsets.push(offset) }
  expect List.filled_by(offsets.count(), index => offsets.at(index)) == expected
}

fn gaps_like(offsets: Offsets, size: Size) -> List<Int> {
  var indexes = List<Int>()
  offsets.each_gap_like(size, index => indexes.push(index))
  indexes
}

test "every gap of a size is visited, at the edges of a batch and across 4 GiB" {
  gap_count = each(0, 1, 255, 256, 257, 512, 513)
  var offsets = Offsets.new()
  for index in 0..=gap_count { offsets.push(span - 100 + 3 * index) }
  expect gaps_like(offsets, 3) == List.filled_by(gap_count, index => index)
  expect gaps_like(offsets, 2).is_empty()
}

test "a gap of more than 4 GiB is visited" {
  var offsets = Offsets.new()
  for offset in [0, 1, span + 6] { offsets.push(offset) }
  expect gaps_like(offsets, span + 5) == [1]
}
