import ./fixtures { symbols_of }

fn encoded(symbols: [Str], title: [u8]) -> List<u8> {
  var codes = List<u8>()
  Encoder.new(symbols_of(symbols)).encode(title, edit codes)
  codes
}

test "halves that never fall into step are still encoded from the left" {
  size = each(0..60)
  expect encoded(["aaa", "a"], List.filled(size, u8('a')))
    == List.filled(size / 3, u8(0)) + List.filled(size % 3, u8(1))
}

test "there's room for a title that's all escapes, and settles them as late as it can" {
  title = "abcdefg".repeat(14).bytes[..each(0..98)].list()
  expect encoded(["abcdefgh"], title) == title.flat_map(byte => [255, byte])
}
