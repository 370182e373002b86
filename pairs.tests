test "counts carry past a byte, and the parts are added up in order" {
  uses = each(1, 255, 256, 257, 1024)
  found = count_in_parts(70, 3, (part, edit counter) => {
    for _ in 0..uses { counter.add(row_of(69, 70) + 69) }
    if part == 2 { counter.add(row_of(1, 70) + 64) }
  })

  expect found
    == [Pair { first: 1, second: 64, uses: 1 }, Pair { first: 69, second: 69, uses: 3 * uses }]
}
