// Keeps many titles compressed under one table, with an index for searches.
import parallel
import ./format { encoding }
import ./index { Index, batch_size, hashed, is_ascending }
import ./laws { decodes_exactly, equal_exactly_when_titles_are }
import ./store { Run, Store, encoded, encodings_in, encodings_of }
import ./titlepack { Table }

// `titles` is what has been added. It's only there for claims, and takes no memory.
pub type Catalogue {
  pub readonly symbol_table: Table,
  pub readonly titles: ProofOnly<List<List<u8>>>,
  lots: Lots,
}
  claim @lots.store.encodings == encodings_of(@symbol_table.symbols, @titles)
  claim every pub method {
    @symbol_table.symbols == old @symbol_table.symbols and (old @titles).is_prefix_of(@titles)
  }

// The index may lack the last few lots.
type Lots { store: Store, index: Index }
  claim @index.hashes.size <= @store.encodings.size
  claim every lot, hash in @index.hashes { hash == hashed(@store.encodings[lot]) }

pub fn Catalogue.new(take symbol_table: Table) -> Catalogue {
  claim never panics
  claim terminates
  claim result.titles.is_empty() and result.symbol_table.symbols == symbol_table.symbols

  Catalogue {
    symbol_table,
    titles: proof_only([]),
    lots: Lots { store: Store.new(), index: Index.new() },
  }
}

// The number of lots.
pub fn Catalogue.count(self) -> Int {
  claim never panics
  claim terminates
  claim result == @titles.size

  @lots.store.count()
}

// The bytes that the encodings and their bounds fill, without the table, the index or any spare
// capacity.
pub fn Catalogue.stored_size(self) -> Int { @lots.store.stored_size() }

// The bytes that the index for searches fills, without any spare capacity.
pub fn Catalogue.index_size(self) -> Int { @lots.index.stored_size() }

// Adds a title, and returns its lot's number.
pub fn Catalogue.add(edit self, title: [u8]) -> ignorable Int {
  claim never panics
  claim terminates
  claim @titles == old @titles + [title] and result == old @titles.size

  @lots.store.add(@symbol_table, title)
  @titles = proof_only(@titles + [title])
  if @count() % batch_size == 0 { @lots.update_index() }
  @count() - 1
}

// A core encodes a run of titles at a time. Runs are added a wave at a time, to bound their memory.
const run_size = 1024
const wave_size = 64 * run_size

// Adds titles in order, as `add` would, but encodes them on several cores.
pub fn Catalogue.add_all(edit self, titles: [[u8]]) {
  claim never panics
  claim terminates
  claim @titles == old @titles + titles

  // Each wave is added while the next is encoded.
  var ready = List<Run>()
  spec var done = 0
  for wave in titles.chunks(wave_size) {
    invariant 0 <= done <= titles.size
      and _rest.remaining().flat_map(each => each) == titles[done..]
    invariant @lots.store.encodings + encodings_in(ready)
      == old @lots.store.encodings + encodings_of(@symbol_table.symbols, titles[..done])

    prove wave == titles[done..done + wave.size]
    (_, next) =
      parallel.both_complete(() => @lots.append(ready), () => encoded_runs(@symbol_table, wave))
    ready = next
    spec done += wave.size
  }

  @lots.append(ready)
  @titles = proof_only(@titles + titles)
}

// Returns a lot's encoding, or none if there's no such lot.
pub inline fn Catalogue.encoding(self, lot: Int) -> [u8]? {
  claim never panics
  claim terminates
  claim match @titles.get(lot) {
    some(title) => result == some(encoding(@symbol_table.symbols, title))
    none => result is none
  }

  if lot < 0 or lot >= @count() { return none }
  @lots.store.prefetch(lot)
  @lots.store.codes_of(lot)
}

// Returns a lot's title, or none if there's no such lot. No other title is read.
pub fn Catalogue.title(self, lot: Int) -> List<u8>? {
  claim never panics
  claim terminates
  claim result == @titles.get(lot)

  proof if @titles.get(lot) is some(title) { decodes_exactly(@symbol_table.symbols, title) }
  @symbol_table.decode(try @encoding(lot)) catch _ { never }
}

// Returns the lots that have exactly this title, in order. The query is encoded once, and its bytes
// are compared with those of the lots that the index suggests. Nothing is decoded.
pub fn Catalogue.find(self, query: [u8]) -> List<Int> {
  claim never panics
  claim terminates
  claim are_positions(result, @titles, query)

  prove every lot, title in @titles {
    (@lots.store.encodings[lot] == encoding(@symbol_table.symbols, query)) == (title == query)
  } by {
    equal_exactly_when_titles_are(@symbol_table.symbols, title, query)
  }

  @lots.find(@symbol_table.encode(query))
}

// Whether `found` has each position at which `items` has `wanted`, in order, and nothing else.
spec fn are_positions(found: [Int], items: [List<u8>], wanted: [u8]) -> Bool {
  (every at in found { 0 <= at < items.size and items[at] == wanted })
    and (every at, item in items {
      if item == wanted { found.has(at) }
    })
    and every j in 0..found.size {
      every i in 0..j { found[i] < found[j] }
    }
}

// Encodes titles on several cores.
fn encoded_runs(symbol_table: Table, titles: [[u8]]) -> List<Run> {
  claim encodings_in(result) == encodings_of(symbol_table.symbols, titles)

  parts = titles.chunks(run_size).list()
  runs = parallel.map(parts, part => encoded(symbol_table, part))
  prove every count in 0..parts.size + 1 {
    encodings_in(runs[..count])
      == encodings_of(symbol_table.symbols, parts[..count].flat_map(part => part))
  }

  runs
}

// Returns the lots that have this encoding.
fn Lots.find(self, wanted: [u8]) -> List<Int> {
  claim are_positions(result, @store.encodings, wanted)

  var found = @index.lots_like(hashed(wanted))
  spec suggested = found
  found.retain(lot => @store.codes_of(lot) == wanted)
  prove found == suggested.filter(lot => @store.encodings[lot] == wanted)
  prove is_ascending(found)
  for lot in @index.count()..@store.count() {
    invariant are_positions(found, @store.encodings[..lot], wanted)

    if @store.codes_of(lot) == wanted { found.push(lot) }
  }

  found
}

fn Lots.append(edit self, runs: [Run]) {
  claim @store.encodings == old @store.encodings + encodings_in(runs)

  for at, run in runs {
    invariant @store.encodings == old @store.encodings + encodings_in(runs[..at])

    @store.append(run)
  }

  @update_index()
}

fn Lots.update_index(edit self) {
  claim never panics
  claim terminates
  claim @store.encodings == old @store.encodings

  @index.extend_to(@store.count(), lot => hashed(@store.codes_of(lot)))
}
