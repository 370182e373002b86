// What machine.stet's states and moves mean, in terms of the format. None of this is compiled.
//
// When some text has been read, the first steps of its encoding are settled, since no later byte
// can change them. The bytes after those steps are pending.
import ../format { encoding, escape, is_table, longest_match }

// Whether the machine has a state for this text.
pub spec fn is_state(symbols: [List<u8>], text: [u8]) -> Bool {
  text.size <= 1 or any symbol in symbols { symbol.starts_with(text) }
}

// How many of a text's bytes the first step of its encoding covers.
pub spec fn step_size(symbols: [List<u8>], text: [u8]) -> Int {
  require text.size > 0
  claim 1 <= result <= text.size

  if longest_match(symbols, text) is some(code) and symbols[code].size > 0 {
    symbols[code].size
  } else {
    1
  }
}

// What that step writes.
pub spec fn step_codes(symbols: [List<u8>], text: [u8]) -> [u8] {
  require text.size > 0
  claim 1 <= result.size <= 2
  claim encoding(symbols, text) == result + encoding(symbols, text[step_size(symbols, text)..])

  if longest_match(symbols, text) is some(code) and symbols[code].size > 0 {
    [u8.wrap(code)]
  } else {
    [escape, text[0]]
  }
}

// The bytes that are left when steps have been taken until the rest is a state.
pub spec fn pending(symbols: [List<u8>], text: [u8]) -> [u8] {
  decreases text.size
  claim result.size <= text.size and is_state(symbols, result)

  if is_state(symbols, text) { text } else { pending(symbols, text[step_size(symbols, text)..]) }
}

// What those steps write.
pub spec fn settled(symbols: [List<u8>], text: [u8]) -> [u8] {
  decreases text.size
  claim result.size <= 2 * (text.size - pending(symbols, text).size)

  if is_state(symbols, text) { return [] }
  step_codes(symbols, text) + settled(symbols, text[step_size(symbols, text)..])
}

// If the title ends, what's pending is encoded by itself.
pub proof fn ends_with_pending(symbols: [List<u8>], text: [u8]) {
  decreases text.size
  claim encoding(symbols, text)
    == settled(symbols, text) + encoding(symbols, pending(symbols, text))

  if not is_state(symbols, text) { ends_with_pending(symbols, text[step_size(symbols, text)..]) }
}

// If it goes on, only what's pending has to be remembered.
pub proof fn resumes(symbols: [List<u8>], text: [u8], more: [u8]) {
  decreases text.size
  claim pending(symbols, text + more) == pending(symbols, pending(symbols, text) + more)
  claim settled(symbols, text + more)
    == settled(symbols, text) + settled(symbols, pending(symbols, text) + more)

  if not is_state(symbols, text) {
    size = step_size(symbols, text)
    same_match(symbols, text, more)
    prove (text + more)[size..] == text[size..] + more
    resumes(symbols, text[size..], more)
  }
}

// The same for one more byte of `text`, which comes after `lead`.
pub proof fn reads_next(symbols: [List<u8>], lead: [u8], text: [u8], at: Int) {
  require 0 <= at < text.size

  spec before = lead + text[..at]
  spec after = lead + text[..at + 1]
  spec tried = pending(symbols, before) + [text[at]]
  claim pending(symbols, after) == pending(symbols, tried)
  claim settled(symbols, after) == settled(symbols, before) + settled(symbols, tried)

  resumes(symbols, before, [text[at]])
}

// A byte that doesn't complete a symbol leaves the first step as it was.
proof fn same_step(symbols: [List<u8>], text: [u8], byte: u8) {
  require text.size > 0, every symbol in symbols { symbol != text + [byte] }
  claim step_size(symbols, text + [byte]) == step_size(symbols, text)
  claim step_codes(symbols, text + [byte]) == step_codes(symbols, text)
}

proof fn same_match(symbols: [List<u8>], text: [u8], more: [u8]) {
  require every symbol in symbols {
    if (text + more).starts_with(symbol) { text.starts_with(symbol) }
  }

  claim longest_match(symbols, text + more) == longest_match(symbols, text)

  if symbols.size > 0 { same_match(symbols[..symbols.size - 1], text, more) }
}

// What a byte settles was already at the start of the encoding of the text before it. That's why a
// move can keep a part of the old state's output.
pub proof fn settles_old_output(symbols: [List<u8>], text: [u8], byte: u8) {
  decreases text.size
  claim encoding(symbols, text).starts_with(settled(symbols, text + [byte]))

  if not is_state(symbols, text + [byte]) {
    size = step_size(symbols, text)
    settles_old_output(symbols, text[size..], byte)
  }
}

// If no symbol goes on from a text, its first step has to be taken. This is what's pending then.
pub spec fn fallback_text(symbols: [List<u8>], text: [u8]) -> [u8] {
  require text.size > 0
  claim result.size < text.size

  pending(symbols, text[step_size(symbols, text)..])
}

// And this is what's settled.
pub spec fn fallback_codes(symbols: [List<u8>], text: [u8]) -> [u8] {
  require text.size > 0
  claim encoding(symbols, text) == result + encoding(symbols, fallback_text(symbols, text)) by {
    ends_with_pending(symbols, text[step_size(symbols, text)..])
  }

  step_codes(symbols, text) + settled(symbols, text[step_size(symbols, text)..])
}

// A byte that doesn't complete a symbol can be tried again on the fallback.
pub proof fn falls_back(symbols: [List<u8>], text: [u8], byte: u8) {
  require text.size > 0, every symbol in symbols { symbol != text + [byte] }
  claim fallback_text(symbols, text + [byte])
    == pending(symbols, fallback_text(symbols, text) + [byte])
  claim fallback_codes(symbols, text + [byte])
    == fallback_codes(symbols, text) + settled(symbols, fallback_text(symbols, text) + [byte])

  size = step_size(symbols, text)
  same_step(symbols, text, byte)
  resumes(symbols, text[size..], [byte])
}

// So can one that doesn't make a longer state.
pub proof fn moves_by_fallback(symbols: [List<u8>], text: [u8], byte: u8) {
  require not is_state(symbols, text + [byte])
  claim text.size > 0
  claim pending(symbols, text + [byte]) == pending(symbols, fallback_text(symbols, text) + [byte])
  claim settled(symbols, text + [byte])
    == fallback_codes(symbols, text) + settled(symbols, fallback_text(symbols, text) + [byte])

  falls_back(symbols, text, byte)
}

// A symbol by itself is encoded as its own code.
pub proof fn symbol_is_one_step(symbols: [List<u8>], code: Int) {
  require is_table(symbols), 0 <= code < symbols.size
  claim step_size(symbols, symbols[code]) == symbols[code].size
  claim step_codes(symbols, symbols[code]) == [u8(code)]
}
