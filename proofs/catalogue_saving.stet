// Lemmas about the format of a saved catalogue, for the proofs in catalogue_saving.stet.
part of catalogue

// A number's bytes are the ones that saving writes, unless they end in a 0 that could be left out.
proof fn is_shortest_unless_padded(bytes: [u8]) {
  spec end = leb128.end(bytes, 0)
  spec number = Int(leb128.first(bytes))

  require end > 0

  claim (bytes[..end] == leb128.encoding(number)) == (end == 1 or bytes[end - 1] != 0)

  if end == 1 or bytes[end - 1] != 0 { is_shortest_from(bytes, 0) } else { is_never_padded(number) }
}

proof fn is_never_padded(number: Int) {
  require number >= 0
  decreases number
  claim number == 0 or leb128.encoding(number).last() != 0

  if number >= 128 { is_never_padded(number / 128) }
}

proof fn is_shortest_from(bytes: [u8], at: Int) {
  spec end = leb128.end(bytes, 0)

  require 0 <= at < end, end == 1 or bytes[end - 1] != 0
  decreases 10 - at

  claim bytes[at..end] == leb128.encoding(number_from(bytes, at))
  claim end == 1 or number_from(bytes, at) > 0

  has_seven_bits(bytes, at)
  if at + 1 < end { is_shortest_from(bytes, at + 1) }
}

// What's left of the first number in the bytes, without the bits that are before `at`.
spec fn number_from(bytes: [u8], at: Int) -> Int {
  opaque

  claim result >= 0

  if 0 <= at < 10 { Int(leb128.first(bytes) >> (7 * at)) } else { 0 }
}

proof fn has_seven_bits(bytes: [u8], at: Int) {
  spec end = leb128.end(bytes, 0)

  require 0 <= at < end

  claim (bytes[at] < 128) == (at + 1 == end)
  claim number_from(bytes, at)
    == Int(bytes[at]) % 128 + if at + 1 == end { 0 } else { 128 * number_from(bytes, at + 1) }

  prove (bytes[at] < 128) == (at + 1 == end) and (end < 10 or bytes[9] <= 1)

  value_has_bits(bytes, end, at)
}

proof fn value_has_bits(bytes: [u8], size: Int, at: Int) {
  require 0 <= at < size <= min(bytes.size, 10), size < 10 or bytes[9] <= 1
  decreases size
  claim (leb128.value(bytes, size) >> (7 * at)) & 127 == u64(bytes[at] & 127)
  claim leb128.value(bytes, size) >> (7 * (size - 1)) < 128

  if size > 1 {
    value_has_bits(bytes, size - 1, min(at, size - 2))
    adds_seven_bits(leb128.value(bytes, size - 1), bytes[size - 1], size - 1, at)
  }
}

proof fn adds_seven_bits(low: u64, byte: u8, last: Int, at: Int) {
  require 0 <= at <= last, 1 <= last <= 9, last < 9 or byte <= 1, low >> (7 * (last - 1)) < 128

  spec joined = low | (u64(byte & 127) <<% (7 * last))
  claim (joined >> (7 * at)) & 127
    == if at == last { u64(byte & 127) } else { (low >> (7 * at)) & 127 }
}

// Whether each part of a saved body is where `read_body` looks for it.
spec fn has_parts(body: [u8], symbols: [List<u8>], titles: [List<u8>?]) -> Bool {
  table_end = table_start + saved_table(symbols).size
  table_end + titles.size <= body.size
    and big_endian(body[..8]) == titles.size
    and big_endian(body[8..table_start]) == saved_table(symbols).size
    and body[table_start..table_end] == saved_table(symbols)
    and body[table_end..] == lot_entries(symbols, titles)
}

proof fn body_has_parts(body: [u8], symbols: [List<u8>], titles: [List<u8>?]) {
  require is_table(symbols), titles.size <= 1 << 56, body == catalogue_body(symbols, titles)
  claim has_parts(body, symbols, titles)

  prove every count in 0..=symbols.size {
    format.symbol_entries(symbols[..count]).size <= 9 * count
  }

  takes_a_byte_each(symbols, titles)
}

proof fn takes_a_byte_each(symbols: [List<u8>], titles: [List<u8>?]) {
  decreases titles.size
  claim lot_entries(symbols, titles).size >= titles.size

  if titles.size > 0 { takes_a_byte_each(symbols, titles[..titles.size - 1]) }
}
