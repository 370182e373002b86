// Encodes many titles on several cores, as runs that a store can append whole.
import parallel
import ./format { encoding }
import ./table { Table }

// A core encodes this many titles at a time.
pub const run_size = 1024

// Some titles' encodings, end to end, and where each ends.
pub type Run {
  pub readonly codes: List<u8>,
  pub readonly ends: List<Size>,
  pub readonly encodings: ProofOnly<List<List<u8>?>>,
}
  claim are_end_to_end(@codes, @ends, @encodings)

spec fn are_end_to_end(codes: [u8], ends: [Size], encodings: [List<u8>?]) -> Bool {
  ends.size == encodings.size and (ends.last() else 0) == codes.size and every at, end in ends {
    encodings[at] is some(expected)
      and lies_between(codes, if at == 0 { 0 } else { ends[at - 1] }, end, expected)
  }
}

pub spec fn lies_between(codes: [u8], start: Int, end: Int, part: [u8]) -> Bool {
  0 <= start <= end <= codes.size and codes[start..end] == part
}

pub spec fn encodings_of(symbols: [List<u8>], titles: [[u8]]) -> [List<u8>?] {
  titles.map(title => some(encoding(symbols, title)))
}

pub spec fn encodings_in(runs: [Run]) -> [List<u8>?] { runs.flat_map(run => run.encodings) }

// Encodes titles on several cores.
pub fn encoded_runs(symbol_table: Table, titles: [[u8]]) -> List<Run> {
  claim encodings_in(result) == encodings_of(symbol_table.symbols, titles)

  parts = titles.chunks(run_size).list()
  runs = parallel.map(parts, part => encoded(symbol_table, part))
  prove every count in 0..parts.size + 1 {
    encodings_in(runs[..count])
      == encodings_of(symbol_table.symbols, parts[..count].flat_map(part => part))
  }

  runs
}

pub fn encoded(symbol_table: Table, titles: [[u8]]) -> Run {
  claim result.encodings == encodings_of(symbol_table.symbols, titles)

  var codes = List<u8>(), ends = List<Size>()
  ends.reserve(titles.size)
  for title in titles {
    symbol_table.encode_into(title, edit codes)
    ends.push(codes.size)
  }

  Run { codes, ends, encodings: proof_only(encodings_of(symbol_table.symbols, titles)) }
}
