// Decodes with a table lookup and one store for each code.
import ./format { escape, max_symbol_size, max_symbols }

// An unknown code comes with its offset in the encoding.
pub type BadEncoding = dangling_escape | unknown_code(Size)

pub BadEncoding is Shown {
  fn text(self) -> Text {
    match self {
      :dangling_escape => "the encoding ends in an escape, with no byte after it"
      :unknown_code(offset) => "the code at byte {offset} of the encoding isn't in the table"
    }
  }
}

type SymbolSize = u8 where it <= max_symbol_size

// Each code's symbol, padded to a word, and its size. The escape and the unused codes have size 0.
pub type Decoder { words: [u64; 256], sizes: [SymbolSize; 256] }

pub fn Decoder.new(symbols: [List<u8>]) -> Decoder {
  require symbols.size <= max_symbols
  require every symbol in symbols { 1 <= symbol.size <= max_symbol_size }

  var decoder = Decoder { words: [0; 256], sizes: [0; 256] }
  for code, symbol in symbols {
    decoder.words[code] = symbol.load_le64_padded()
    decoder.sizes[code] = u8(symbol.size)
  }

  decoder
}

// Appends the title to out, or fails and leaves out as it was.
pub fn Decoder.decode(self, codes: [u8], edit out: List<u8>) fails BadEncoding {
  start = out.size
  out.grow_by(max_symbol_size * codes.size, 0)
  size = @write(codes, edit out[start..]) catch problem {
    out.truncate(start)
    fail problem
  }

  out.truncate(start + size)
}

// Writes the title at the start of room, and returns its size.
inline fn Decoder.write(self, codes: [u8], edit room: [u8]) -> Size fails BadEncoding {
  require room.size == max_symbol_size * codes.size

  var at: Size = 0, end: Size = 0
  while at < codes.size {
    // No step writes more than a word, so there's always room for the next whole word.
    invariant end <= max_symbol_size * at

    code = codes[at]
    size = @sizes[code]
    if size > 0 {
      // A whole word is quicker to store than part of one. The next step overwrites the padding.
      room.store_le64(end, @words[code])
      end += size
      at += 1
    } else {
      if code != escape { fail :unknown_code(at) }
      room[end] = codes.get(at + 1) else fail :dangling_escape
      end += 1
      at += 2
    }
  }

  end
}
