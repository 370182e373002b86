// Keeps many titles compressed under one table, end to end in one block of memory.
import parallel
import ./format { encoding }
import ./index { Index, batch_size, hashed }
import ./offsets { Offsets }
import ./titlepack { Table }

pub type Catalogue { pub readonly symbol_table: Table, lots: Lots }

// Lots are numbered from 0, in the order they were added. Lot n's encoding is the part of `codes`
// between bounds n and n + 1. The index may lack the last few lots.
type Lots { codes: List<u8>, bounds: Offsets, index: Index, encodings: ProofOnly<List<List<u8>>> }
  claim @bounds.count() == @encodings.size + 1 and @bounds.at(@encodings.size) == @codes.size
  claim every lot, expected in @encodings {
    lies_between(@codes, @bounds.at(lot), @bounds.at(lot + 1), expected)
  }
  claim @index.hashes.size <= @encodings.size
  claim every lot, hash in @index.hashes { hash == hashed(@encodings[lot]) }

spec fn lies_between(codes: [u8], start: Int, end: Int, part: [u8]) -> Bool {
  0 <= start <= end <= codes.size and codes[start..end] == part
}

pub fn Catalogue.new(take symbol_table: Table) -> Catalogue {
  var bounds = Offsets.new()
  bounds.push(0)
  Catalogue {
    symbol_table,
    lots: Lots { codes: [], bounds, index: Index.new(), encodings: proof_only([]) },
  }
}

// The number of lots.
pub fn Catalogue.count(self) -> Int { @lots.count() }

// The bytes that the encodings and their bounds fill, without the table, the index or any spare
// capacity.
pub fn Catalogue.stored_size(self) -> Int { @lots.codes.size + @lots.bounds.stored_size() }

// The bytes that the index for searches fills, without any spare capacity.
pub fn Catalogue.index_size(self) -> Int { @lots.index.stored_size() }

// Adds a title, and returns its lot's number.
pub fn Catalogue.add(edit self, title: [u8]) -> ignorable Int {
  @symbol_table.encode_into(title, edit @lots.codes)
  @lots.bounds.push(@lots.codes.size)
  @lots.encodings = proof_only(@lots.encodings + [encoding(@symbol_table.symbols, title)])
  if @count() % batch_size == 0 { @lots.update_index() }
  @count() - 1
}

// A core encodes a run of titles at a time. Runs are added a wave at a time, to bound their memory.
const run_size = 1024
const wave_size = 64 * run_size

// Adds titles in order, as `add` would, but encodes them on several cores.
pub fn Catalogue.add_all(edit self, titles: [[u8]]) {
  // Each wave is added while the next is encoded.
  var ready = List<Run>()
  for wave in titles.chunks(wave_size) {
    (_, next) = parallel.both_complete(
      () => @lots.append(ready),
      () => parallel.map(wave.chunks(run_size).list(), part => encoded(@symbol_table, part)),
    )

    ready = next
  }

  @lots.append(ready)
}

// Returns a lot's encoding, or none if there's no such lot.
pub inline fn Catalogue.encoding(self, lot: Int) -> [u8]? {
  if lot < 0 or lot >= @count() { return none }

  // A lot's bounds and codes are seldom in the cache. Fetching the three cache lines where its
  // codes are likely to be lets both waits overlap.
  guess = @lots.bounds.guess(lot)
  for line in 0..3 { @lots.codes.prefetch(guess - 52 + 64 * line) }
  @lots.codes_of(lot)
}

// Returns a lot's title, or none if there's no such lot. No other title is read.
pub fn Catalogue.title(self, lot: Int) -> List<u8>? {
  @symbol_table.decode(try @encoding(lot)) catch problem {
    panic("the catalogue's own encoding was refused: {problem}")
  }
}

// Returns the lots that have exactly this title, in order. The query is encoded once, and its bytes
// are compared with those of the lots that the index suggests. Nothing is decoded.
pub fn Catalogue.find(self, query: [u8]) -> List<Int> {
  wanted = @symbol_table.encode(query)
  var found = @lots.index.lots_like(hashed(wanted))
  found.retain(lot => @lots.codes_of(lot) == wanted)
  found.reverse()
  for lot in @lots.index.count()..@count() {
    if @lots.codes_of(lot) == wanted { found.push(lot) }
  }

  found
}

// Some titles' encodings, end to end, and where each ends.
type Run { codes: List<u8>, ends: List<Size>, encodings: ProofOnly<List<List<u8>>> }
  claim are_end_to_end(@codes, @ends, @encodings)

spec fn are_end_to_end(codes: [u8], ends: [Size], encodings: [List<u8>]) -> Bool {
  ends.size == encodings.size and (ends.last() else 0) == codes.size and every at, end in ends {
    lies_between(codes, if at == 0 { 0 } else { ends[at - 1] }, end, encodings[at])
  }
}

spec fn encodings_of(symbols: [List<u8>], titles: [[u8]]) -> [List<u8>] {
  titles.map(title => encoding(symbols, title))
}

fn encoded(symbol_table: Table, titles: [[u8]]) -> Run {
  claim result.encodings == encodings_of(symbol_table.symbols, titles)

  var codes = List<u8>(), ends = List<Size>()
  ends.reserve(titles.size)
  for at, title in titles {
    invariant are_end_to_end(codes, ends, encodings_of(symbol_table.symbols, titles[..at]))

    symbol_table.encode_into(title, edit codes)
    ends.push(codes.size)
  }

  Run { codes, ends, encodings: proof_only(encodings_of(symbol_table.symbols, titles)) }
}

fn Lots.count(self) -> Int { @bounds.count() - 1 }

inline fn Lots.codes_of(self, lot: Int) -> [u8] {
  proved require 0 <= lot < @encodings.size
  claim never panics
  claim result == @encodings[lot]

  @codes[@bounds.at(lot)..@bounds.at(lot + 1)]
}

fn Lots.append(edit self, runs: [Run]) {
  for run in runs { @append_run(run) }
  @update_index()
}

fn Lots.append_run(edit self, run: Run) {
  claim @encodings == old @encodings + run.encodings

  spec count = @encodings.size
  for at, end in run.ends {
    invariant @bounds.count() == count + 1 + at
    invariant every lot in 0..count + 1 { @bounds.at(lot) == (old @bounds).at(lot) }
    invariant every lot in count + 1..count + 1 + at {
      @bounds.at(lot) == @codes.size + run.ends[lot - count - 1]
    }

    @bounds.push(@codes.size + end)
  }

  @codes.extend(run.codes)
  @encodings = proof_only(@encodings + run.encodings)
}

fn Lots.update_index(edit self) {
  claim @encodings == old @encodings

  @index.extend_to(@count(), lot => hashed(@codes[@bounds.at(lot)..@bounds.at(lot + 1)]))
}
