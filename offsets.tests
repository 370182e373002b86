fn expect_read_back(expected: [Int]) {
  var offsets = Offsets.new()
  for offset in expected { offsets.push(offset) }
  expect List.filled_by(offsets.count(), index => offsets.at(index)) == expected
}

test "offsets read back on both sides of 4 GiB, and after a jump over several multiples of it" {
  span = 1 << 32
  expect_read_back([0, 0, 7, span - 1, span, span, span + 1, 4 * span + 2, 5 * span - 1, 5 * span])
}

test "offsets read back after a long title anywhere in a group, on both sides of what's near" {
  set_time_limit(120s)
  (long_at, jump) = (each(0, 1, 62, 63, 64, 65), each(65_400, 65_534, 65_535, 65_536))
  expect_read_back(
    List.filled_by(140, index => 3 * index + (if index > long_at { jump } else { 0 }))
  )
  expect_read_back(List.filled_by(140, index => if index > long_at { jump } else { 0 }))
}

test "a guess is right if the gaps are even, and is the group's start if it's the last" {
  var offsets = Offsets.new()
  for index in 0..100 { offsets.push(20 * index) }
  expect offsets.guess(63) == 20 * 63 and offsets.guess(99) == 20 * 64
}
