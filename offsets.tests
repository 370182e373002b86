test "offsets read back on both sides of 4 GiB, and after a jump over several multiples of it" {
  expected = [0, 0, 7, span - 1, span, span, span + 1, 4 * span + 2, 5 * span - 1, 5 * span]
  var offsets = Offsets.new()
  for offset in expected { offsets.push(offset) }
  expect List.filled_by(offsets.count(), index => offsets.at(index)) == expected
}
