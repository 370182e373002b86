// Saves a whole catalogue as bytes, in the format that format.stet defines.
part of catalogue

// The signature and the body's size come before the body, and the checksum after it.
const header_size = 12
const checksum_size = 4

// Returns the catalogue as bytes. They depend on its table and its lots, and not on its history.
pub fn Catalogue.to_bytes(self) -> List<u8> {
  claim never panics
  claim terminates
  claim result == saved_catalogue(@symbol_table.symbols, @titles)

  table_bytes = @symbol_table.to_bytes()
  var body = List<u8>()
  body.put_be64(u64(@count()))
  body.put_be16(u16(table_bytes.size))
  body.extend(table_bytes)
  for lot in 0..@count() { put_entry(edit body, @lots.store.codes_of(lot)) }
  seal(body)
}

inline fn put_entry(edit out: List<u8>, lot_codes: [u8]?) {
  claim out == old out + lot_entry(lot_codes)

  if lot_codes is some(codes) {
    leb128.put(edit out, u64(codes.size + 1))
    out.extend(codes)
  } else {
    out.push(0)
  }
}

fn seal(body: [u8]) -> List<u8> {
  claim result == sealed(body)

  var bytes = List<u8>()
  bytes.reserve(header_size + body.size + checksum_size)
  bytes.extend(catalogue_signature)
  bytes.put_be64(u64(body.size))
  bytes.extend(body)
  bytes.put_be32(crc.crc32(0, bytes))
  bytes
}
