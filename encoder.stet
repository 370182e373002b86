// Encodes by longest match, looking at the next eight bytes of a title as one little-endian word.
//
// Symbols of three bytes or more are in a hash table, by their first three. Those with the same
// hash form a chain from longest to shortest, so the first that matches is the longest. If none
// does, a direct lookup of the next two bytes gives a shorter symbol, or the escape.
import ./format { escape, max_symbol_size, max_symbols }

const hash_bits = 12
const slot_count = 1 << hash_bits

// There's an entry for each two bytes that may come next, and then one for each byte that may be a
// title's last. Without those, a last byte and its padding could match a symbol that ends in 0.
const pair_count = 1 << 16
const short_count = pair_count + 256

// A code to write, and how many bytes of the title it stands for.
data Step { code: u8, size: StepSize }

type StepSize = u8 where 1 <= it <= max_symbol_size

const escape_step = Step { code: escape, size: 1 }

type Shift = u8 where it < 64

// A symbol matches a word that equals `bits` once it's shifted left by `shift`. `next` is the code
// of the next symbol in the chain, or the escape if there's none.
data Link { bits: u64, shift: Shift, step: Step, next: u8 }

// This matches nothing, since a word that has been shifted left is even.
const no_link = Link { bits: 1, shift: 1, step: escape_step, next: escape }

// `heads` has a copy of each chain's first link, which saves a load. `links` has them all, by code.
pub type Encoder { short: List<Step>, heads: List<Link>, links: [Link; 256] }
  where short.size == short_count and heads.size == slot_count

pub fn Encoder.new(symbols: [List<u8>]) -> Encoder {
  require symbols.size <= max_symbols

  var encoder = Encoder {
    short: List.filled(short_count, escape_step),
    heads: List.filled(slot_count, no_link),
    links: [no_link; 256],
  }

  // A symbol takes priority over those that were added before it, so the shortest go first.
  for size in 1..=max_symbol_size {
    for code, symbol in symbols {
      if symbol.size == size { encoder.add(symbol, u8(code)) }
    }
  }

  encoder
}

fn Encoder.add(edit self, symbol: [u8], code: u8) {
  require 1 <= symbol.size <= max_symbol_size

  step = Step { code, size: u8(symbol.size) }
  match symbol {
    [only] => {
      for second in 0..256 { @short[256 * second + only] = step }
      @short[pair_count + Int(only)] = step
    }
    [first, second] => @short[256 * Int(second) + first] = step
    else => {
      word = symbol.load_le64_padded()
      shift = u8(64 - 8 * symbol.size)
      slot = slot_of(word)
      @links[code] = Link { bits: word <<% shift, shift, step, next: @heads[slot].step.code }
      @heads[slot] = @links[code]
    }
  }
}

// Hashes a word's first three bytes.
fn slot_of(word: u64) -> Int {
  Int(((word <<% 40) *% 0x9e37_79b9_7f4a_7c15) >> (64 - hash_bits))
}

// Appends the title's encoding to out.
pub fn Encoder.encode(self, title: [u8], edit out: List<u8>) {
  start = out.size
  out.grow_by(2 * title.size, 0)
  size = @write(title, edit out[start..])
  out.truncate(start + size)
}

// Writes the encoding at the start of room, and returns its size.
inline fn Encoder.write(self, title: [u8], edit room: [u8]) -> Size {
  require room.size == 2 * title.size

  var at: Size = 0, end: Size = 0
  while at + 8 <= title.size {
    word = title.load_le64(at)
    step = @longest_match(word, 8)
    end = put_step(step, word, edit room, end)
    at += step.size
  }

  // The last few bytes are loaded once, and shifted out as they're matched.
  var left = title.size - at, tail = title[at..].load_le64_padded()
  while left > 0 {
    step = @longest_match(tail, left)
    end = put_step(step, tail, edit room, end)
    tail >>= 8 * step.size
    left -= step.size
  }

  end
}

// Returns the step for the longest symbol that starts the word. Only `left` of its bytes are real.
inline fn Encoder.longest_match(self, word: u64, left: Int) -> Step {
  short = @short[if left == 1 { pair_count + Int(word & 0xff) } else { Int(word & 0xffff) }]
  var link = @heads[slot_of(word)]
  loop {
    // One branch covers both ways to finish, since which of them it will be is hard to predict.
    matches = (word <<% link.shift == link.bits) & (link.step.size <= left)
    if matches | (link.next == escape) {
      return if matches { link.step } else { short }
    }

    link = @links[link.next]
  }
}

// Writes a step at `end`, and returns the new end. To save a branch, the literal byte is always
// written, and the next step overwrites it unless this one is an escape.
inline fn put_step(step: Step, word: u64, edit room: [u8], end: Size) -> Size {
  room.store_le16(end, u16(step.code) | (u16.wrap(word) <<% 8))
  end + 1 + Int(step.code == escape)
}
