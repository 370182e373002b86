// Saves a whole catalogue as bytes and loads it again, in the format that format.stet defines.
part of catalogue

// The signature and the body's size come before the body, and the checksum after it.
const header_size = 12
const checksum_size = 4

// In the body, the number of lots and the table's size come before the table.
const table_start = 10

// Why a saved catalogue was refused. A number is the first lot that's at fault.
pub type BadCatalogue =
  | bad_signature
  | truncated
  | trailing_bytes
  | bad_checksum
  | bad_table(BadTable)
  | false_count
  | bad_lot_size(Size)
  | bad_encoding(Size)

pub BadCatalogue is Shown {
  fn text(self) -> Text {
    match self {
      :bad_signature => "this isn't a saved catalogue, or is one in another version of the format"
      :truncated => "the saved catalogue is incomplete"
      :trailing_bytes => "there's more data after the saved catalogue"
      :bad_checksum => "the saved catalogue is damaged, since its checksum is wrong"
      :bad_table(problem) => "the saved catalogue's table is malformed: {problem}"
      :false_count => "the saved catalogue doesn't have the number of lots that it says"
      :bad_lot_size(lot) => "the size of lot {lot} is malformed, or goes past the end"
      :bad_encoding(lot) => "lot {lot} isn't the table's own encoding of a title"
    }
  }
}

// Returns the catalogue as bytes. They depend on its table and its lots, and not on its history.
pub fn Catalogue.to_bytes(self) -> List<u8> {
  claim never panics
  claim terminates
  claim result == saved_catalogue(@symbol_table.symbols, @titles)

  table_bytes = @symbol_table.to_bytes()
  var body = List<u8>()
  body.put_be64(u64(@count()))
  body.put_be16(u16(table_bytes.size))
  body.extend(table_bytes)
  spec start = body
  for lot in 0..@count() {
    invariant body == start + lot_entries(@symbol_table.symbols, @titles[..lot])

    put_entry(edit body, @lots.codes_of(lot))
  }

  seal(body)
}

inline fn put_entry(edit out: List<u8>, lot_codes: [u8]?) {
  claim out == old out + lot_entry(lot_codes)

  if lot_codes is some(codes) {
    leb128.put(edit out, u64(codes.size + 1))
    out.extend(codes)
  } else {
    out.push(0)
  }
}

fn seal(body: [u8]) -> List<u8> {
  claim result == sealed(body)

  var bytes = List<u8>()
  bytes.reserve(header_size + body.size + checksum_size)
  bytes.extend(catalogue_signature)
  bytes.put_be64(u64(body.size))
  bytes.extend(body)
  bytes.put_be32(crc.crc32(0, bytes))
  bytes
}

// Loads a catalogue, and refuses any bytes that `to_bytes` couldn't have returned.
pub fn Catalogue.from_bytes(bytes: [u8]) -> Catalogue fails BadCatalogue {
  claim never panics
  claim terminates
  claim if succeeds {
    bytes == saved_catalogue(result.symbol_table.symbols, result.titles)
  }

  claim every original: Catalogue {
    if bytes == saved_catalogue(original.symbol_table.symbols, original.titles) {
      succeeds
        and result.symbol_table.symbols == original.symbol_table.symbols
        and result.titles == original.titles
    }
  }

  read_body(unseal(bytes))
}

fn read_body(body: [u8]) -> Catalogue fails BadCatalogue {
  claim never panics
  claim terminates
  claim if succeeds {
    body == catalogue_body(result.symbol_table.symbols, result.titles)
  }

  claim every original: Catalogue {
    if body == catalogue_body(original.symbol_table.symbols, original.titles) {
      succeeds
        and result.symbol_table.symbols == original.symbol_table.symbols
        and result.titles == original.titles
    }
  }

  prove every original: Catalogue {
    if body == catalogue_body(original.symbol_table.symbols, original.titles) {
      has_parts(body, original.symbol_table.symbols, original.titles)
    }
  } by {
    body_has_parts(body, original.symbol_table.symbols, original.titles)
  }

  stated_count = body.be64(0) else fail :truncated
  table_end = table_start + Int(body.be16(8) else fail :truncated)
  if table_end > body.size { fail :bad_table(:truncated) }

  // Each lot takes at least a byte.
  if stated_count > u64(body.size - table_end) { fail :false_count }
  symbol_table = Table.from_bytes(body[table_start..table_end]) catch problem {
    fail :bad_table(problem)
  }

  prove body[..8] == big_endian_bytes(Int(stated_count), 8)
  prove body[8..table_start] == big_endian_bytes(saved_table(symbol_table.symbols).size, 2)
  read_lots(symbol_table, Int(stated_count), body[table_end..])
}

// Returns the body, if the signature, the size and the checksum around it are right.
fn unseal(bytes: [u8]) -> [u8] fails BadCatalogue {
  claim never panics
  claim if succeeds { bytes == sealed(result) }
  claim every body: List<u8> {
    if bytes == sealed(body) { succeeds and result == body }
  }

  if bytes.size < catalogue_signature.size { fail :truncated }
  if not bytes.starts_with(catalogue_signature) { fail :bad_signature }
  if bytes.size < header_size + checksum_size { fail :truncated }

  // The size is compared first, since the checksum of a longer or shorter copy could match by luck.
  (stated_size, end) = (bytes.load_be64(catalogue_signature.size), bytes.size - checksum_size)
  if stated_size > u64(end - header_size) { fail :truncated }
  if stated_size < u64(end - header_size) { fail :trailing_bytes }
  if bytes.load_be32(end) != crc.crc32(0, bytes[..end]) { fail :bad_checksum }
  bytes[header_size..end]
}

fn read_lots(take symbol_table: Table, count: Size, entries: [u8]) -> Catalogue fails BadCatalogue {
  spec symbols = old symbol_table.symbols
  claim never panics
  claim terminates
  claim if succeeds {
    result.symbol_table.symbols == symbols
      and result.titles.size == count
      and entries == lot_entries(symbols, result.titles)
  }

  claim every original: Catalogue {
    if original.titles.size == count and entries == lot_entries(symbols, original.titles) {
      succeeds and result.titles == original.titles
    }
  }

  var kept = Store.new(), at: Size = 0, title = List<u8>(), encoded_again = List<u8>()
  spec var titles: List<List<u8>?> = []
  for lot in 0..count {
    invariant titles.size == lot
      and kept.encodings == titles.map(given => lot_encoding(symbols, given))
    invariant at <= entries.size and entries[..at] == lot_entries(symbols, titles)
    invariant every original: Catalogue {
      if original.titles.size == count and entries == lot_entries(symbols, original.titles) {
        titles == original.titles[..lot]
      }
    }

    // If the bytes are a saved catalogue's, its next entry is here.
    prove every original: Catalogue {
      if original.titles.size == count and entries == lot_entries(symbols, original.titles) {
        entries[at..].starts_with(lot_entry(lot_encoding(symbols, original.titles[lot])))
          and if original.titles[lot] is some(given) {
            decoding(symbols, encoding(symbols, given)) == some(given)
          }
      }
    } by {
      if original.titles[lot] is some(given) { decodes_exactly(symbols, given) }
    }

    if at == entries.size { fail :false_count }
    (lot_codes, size) = first_entry(entries[at..]) else fail :bad_lot_size(lot)
    if lot_codes is some(codes) {
      // Other codes can give the same title, but a search would miss them.
      title.clear()
      symbol_table.decode_into(codes, edit title) catch _ { fail :bad_encoding(lot) }
      encoded_again.clear()
      symbol_table.encode_into(title, edit encoded_again)
      if encoded_again != codes { fail :bad_encoding(lot) }
    }

    kept.add_codes(lot_codes)
    spec titles = titles + [if lot_codes is none { none } else { some(title) }]
    at += size
  }

  if at < entries.size { fail :false_count }
  Catalogue { symbol_table, titles: proof_only(titles), lots: Lots.of(kept) }
}

// Returns the codes of the entry that the bytes start with, and that entry's size.
inline fn first_entry(bytes: [u8]) -> ([u8]?, Size)? {
  claim never panics
  claim if result is some((lot_codes, size)) {
    size <= bytes.size and bytes[..size] == lot_entry(lot_codes)
  }

  claim every original: List<u8>? {
    if bytes.starts_with(lot_entry(original)) {
      result is some((lot_codes, _)) and lot_codes == original
    }
  }

  var start = 0
  number = try leb128.read(bytes, edit start)

  // Saving never pads a number.
  proof is_shortest_unless_padded(bytes)
  if start > 1 and bytes[start - 1] == 0 { return none }
  if number == 0 { return (none, start) }
  if number - 1 > u64(bytes.size - start) { return none }
  end = start + Int(number - 1)
  (bytes[start..end], end)
}
