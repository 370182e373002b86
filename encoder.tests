test "symbols that start differently and share a slot are told apart" {
  slot = slot_of("oak".bytes.load_le64_padded())
  var word: u64 = 0
  while slot_of(word) != slot { word += 1 }
  other = word.le_bytes()[..3].list()
  expect other != "oak".bytes

  var codes = List<u8>()
  encoder = Encoder.new([concat(["oak"]), other, concat(["oaken"])])
  encoder.encode(concat([other, "oaken", "oak", other]), edit codes)
  expect codes == [1, 2, 0, 1]
}
