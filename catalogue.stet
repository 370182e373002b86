// Keeps many titles compressed under one table, end to end in one block of memory.
import parallel
import ./format { encoding }
import ./index { Index, batch_size, hashed, is_descending }
import ./laws { decodes_exactly, equal_exactly_when_titles_are }
import ./offsets { Offsets }
import ./titlepack { Table }

// `titles` is what has been added. It's only there for claims, and takes no memory.
pub type Catalogue {
  pub readonly symbol_table: Table,
  pub readonly titles: ProofOnly<List<List<u8>>>,
  lots: Lots,
}
  claim @lots.encodings == encodings_of(@symbol_table.symbols, @titles)
  claim every pub method {
    @symbol_table.symbols == old @symbol_table.symbols and (old @titles).is_prefix_of(@titles)
  }

// Lots are numbered from 0, in the order they were added. Lot n's encoding is the part of `codes`
// between bounds n and n + 1. The index may lack the last few lots.
type Lots { codes: List<u8>, bounds: Offsets, index: Index, encodings: ProofOnly<List<List<u8>>> }
  claim @bounds.count() == @encodings.size + 1 and @bounds.at(@encodings.size) == @codes.size
  claim every lot, expected in @encodings {
    lies_between(@codes, @bounds.at(lot), @bounds.at(lot + 1), expected)
  }
  claim @index.hashes.size <= @encodings.size
  claim every lot, hash in @index.hashes { hash == hashed(@encodings[lot]) }

spec fn lies_between(codes: [u8], start: Int, end: Int, part: [u8]) -> Bool {
  0 <= start <= end <= codes.size and codes[start..end] == part
}

pub fn Catalogue.new(take symbol_table: Table) -> Catalogue {
  claim never panics
  claim terminates
  claim result.titles.is_empty() and result.symbol_table.symbols == symbol_table.symbols

  var bounds = Offsets.new()
  bounds.push(0)
  Catalogue {
    symbol_table,
    titles: proof_only([]),
    lots: Lots { codes: [], bounds, index: Index.new(), encodings: proof_only([]) },
  }
}

// The number of lots.
pub fn Catalogue.count(self) -> Int {
  claim never panics
  claim terminates
  claim result == @titles.size

  @lots.count()
}

// The bytes that the encodings and their bounds fill, without the table, the index or any spare
// capacity.
pub fn Catalogue.stored_size(self) -> Int { @lots.codes.size + @lots.bounds.stored_size() }

// The bytes that the index for searches fills, without any spare capacity.
pub fn Catalogue.index_size(self) -> Int { @lots.index.stored_size() }

// Adds a title, and returns its lot's number.
pub fn Catalogue.add(edit self, title: [u8]) -> ignorable Int {
  claim never panics
  claim terminates
  claim @titles == old @titles + [title] and result == old @titles.size

  @symbol_table.encode_into(title, edit @lots.codes)
  @lots.bounds.push(@lots.codes.size)
  @lots.encodings = proof_only(@lots.encodings + [encoding(@symbol_table.symbols, title)])
  @titles = proof_only(@titles + [title])
  if @count() % batch_size == 0 { @lots.update_index() }
  @count() - 1
}

// A core encodes a run of titles at a time. Runs are added a wave at a time, to bound their memory.
const run_size = 1024
const wave_size = 64 * run_size

// Adds titles in order, as `add` would, but encodes them on several cores.
pub fn Catalogue.add_all(edit self, titles: [[u8]]) {
  claim never panics
  claim terminates
  claim @titles == old @titles + titles

  // Each wave is added while the next is encoded.
  var ready = List<Run>()
  spec var done = 0
  for wave in titles.chunks(wave_size) {
    invariant 0 <= done <= titles.size
      and _rest.remaining().flat_map(each => each) == titles[done..]
    invariant @lots.encodings + encodings_in(ready)
      == old @lots.encodings + encodings_of(@symbol_table.symbols, titles[..done])

    prove wave == titles[done..done + wave.size]
    (_, next) =
      parallel.both_complete(() => @lots.append(ready), () => encoded_runs(@symbol_table, wave))
    ready = next
    spec done += wave.size
  }

  @lots.append(ready)
  @titles = proof_only(@titles + titles)
}

// Returns a lot's encoding, or none if there's no such lot.
pub inline fn Catalogue.encoding(self, lot: Int) -> [u8]? {
  claim never panics
  claim terminates
  claim match @titles.get(lot) {
    some(title) => result == some(encoding(@symbol_table.symbols, title))
    none => result is none
  }

  if lot < 0 or lot >= @count() { return none }

  // A lot's bounds and codes are seldom in the cache. Fetching the three cache lines where its
  // codes are likely to be lets both waits overlap.
  guess = @lots.bounds.guess(lot)
  for line in 0..3 { @lots.codes.prefetch(guess - 52 + 64 * line) }
  @lots.codes_of(lot)
}

// Returns a lot's title, or none if there's no such lot. No other title is read.
pub fn Catalogue.title(self, lot: Int) -> List<u8>? {
  claim never panics
  claim terminates
  claim result == @titles.get(lot)

  proof if @titles.get(lot) is some(title) { decodes_exactly(@symbol_table.symbols, title) }
  @symbol_table.decode(try @encoding(lot)) catch _ { never }
}

// Returns the lots that have exactly this title, in order. The query is encoded once, and its bytes
// are compared with those of the lots that the index suggests. Nothing is decoded.
pub fn Catalogue.find(self, query: [u8]) -> List<Int> {
  claim never panics
  claim terminates
  claim are_positions(result, @titles, query)

  prove every lot, title in @titles {
    (@lots.encodings[lot] == encoding(@symbol_table.symbols, query)) == (title == query)
  } by {
    equal_exactly_when_titles_are(@symbol_table.symbols, title, query)
  }

  @lots.find(@symbol_table.encode(query))
}

// Whether `found` has each position at which `items` has `wanted`, in order, and nothing else.
spec fn are_positions(found: [Int], items: [List<u8>], wanted: [u8]) -> Bool {
  (every at in found { 0 <= at < items.size and items[at] == wanted })
    and (every at, item in items {
      if item == wanted { found.has(at) }
    })
    and every j in 0..found.size {
      every i in 0..j { found[i] < found[j] }
    }
}

// Some titles' encodings, end to end, and where each ends.
type Run { codes: List<u8>, ends: List<Size>, encodings: ProofOnly<List<List<u8>>> }
  claim are_end_to_end(@codes, @ends, @encodings)

spec fn are_end_to_end(codes: [u8], ends: [Size], encodings: [List<u8>]) -> Bool {
  ends.size == encodings.size and (ends.last() else 0) == codes.size and every at, end in ends {
    lies_between(codes, if at == 0 { 0 } else { ends[at - 1] }, end, encodings[at])
  }
}

spec fn encodings_of(symbols: [List<u8>], titles: [[u8]]) -> [List<u8>] {
  titles.map(title => encoding(symbols, title))
}

spec fn encodings_in(runs: [Run]) -> [List<u8>] { runs.flat_map(run => run.encodings) }

// Encodes titles on several cores.
fn encoded_runs(symbol_table: Table, titles: [[u8]]) -> List<Run> {
  claim encodings_in(result) == encodings_of(symbol_table.symbols, titles)

  parts = titles.chunks(run_size).list()
  runs = parallel.map(parts, part => encoded(symbol_table, part))
  prove every count in 0..parts.size + 1 {
    encodings_in(runs[..count])
      == encodings_of(symbol_table.symbols, parts[..count].flat_map(part => part))
  }

  runs
}

fn encoded(symbol_table: Table, titles: [[u8]]) -> Run {
  claim result.encodings == encodings_of(symbol_table.symbols, titles)

  var codes = List<u8>(), ends = List<Size>()
  ends.reserve(titles.size)
  for title in titles {
    symbol_table.encode_into(title, edit codes)
    ends.push(codes.size)
  }

  Run { codes, ends, encodings: proof_only(encodings_of(symbol_table.symbols, titles)) }
}

fn Lots.count(self) -> Int { @bounds.count() - 1 }

inline fn Lots.codes_of(self, lot: Int) -> [u8] {
  require 0 <= lot < @count()
  claim never panics
  claim result == @encodings[lot]

  @codes[@bounds.at(lot)..@bounds.at(lot + 1)]
}

// Returns the lots that have this encoding.
fn Lots.find(self, wanted: [u8]) -> List<Int> {
  claim are_positions(result, @encodings, wanted)

  var found = @index.lots_like(hashed(wanted))
  spec suggested = found
  found.retain(lot => @codes_of(lot) == wanted)
  prove found == suggested.filter(lot => @encodings[lot] == wanted)
  prove is_descending(found)
  spec backwards = found
  found.reverse()
  prove every lot in backwards { found.has(lot) }
  for lot in @index.count()..@count() {
    invariant are_positions(found, @encodings[..lot], wanted)

    if @codes_of(lot) == wanted { found.push(lot) }
  }

  found
}

fn Lots.append(edit self, runs: [Run]) {
  claim @encodings == old @encodings + encodings_in(runs)

  for at, run in runs {
    invariant @encodings == old @encodings + encodings_in(runs[..at])

    @append_run(run)
  }

  @update_index()
}

fn Lots.append_run(edit self, run: Run) {
  claim @encodings == old @encodings + run.encodings

  spec count = @encodings.size
  for at, end in run.ends {
    invariant @bounds.count() == count + 1 + at
    invariant every lot in 0..count + 1 { @bounds.at(lot) == (old @bounds).at(lot) }
    invariant every lot in count + 1..count + 1 + at {
      @bounds.at(lot) == @codes.size + run.ends[lot - count - 1]
    }

    @bounds.push(@codes.size + end)
  }

  @codes.extend(run.codes)
  @encodings = proof_only(@encodings + run.encodings)
}

fn Lots.update_index(edit self) {
  claim never panics
  claim terminates
  claim @encodings == old @encodings

  @index.extend_to(@count(), lot => hashed(@codes[@bounds.at(lot)..@bounds.at(lot + 1)]))
}
