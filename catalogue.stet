// Keeps many titles compressed under one table, end to end in one block of memory.
import ./index { Index, batch_size, hashed }
import ./offsets { Offsets }
import ./titlepack { Table }

// Lots are numbered from 0, in the order they were added. Lot n's encoding is the part of `codes`
// between bounds n and n + 1. The index may lack the last few lots.
pub type Catalogue {
  pub readonly symbol_table: Table,
  codes: List<u8>,
  bounds: Offsets,
  index: Index,
}

pub fn Catalogue.new(take symbol_table: Table) -> Catalogue {
  var bounds = Offsets.new()
  bounds.push(0)
  Catalogue { symbol_table, codes: [], bounds, index: Index.new() }
}

// The number of lots.
pub fn Catalogue.count(self) -> Int { @bounds.count() - 1 }

// The bytes that the encodings and their bounds fill, without the table, the index or any spare
// capacity.
pub fn Catalogue.stored_size(self) -> Int { @codes.size + @bounds.stored_size() }

// The bytes that the index for searches fills, without any spare capacity.
pub fn Catalogue.index_size(self) -> Int { @index.stored_size() }

// Adds a title, and returns its lot's number.
pub fn Catalogue.add(edit self, title: [u8]) -> ignorable Int {
  @symbol_table.encode_into(title, edit @codes)
  @bounds.push(@codes.size)
  if @count() % batch_size == 0 { @update_index() }
  @count() - 1
}

fn Catalogue.update_index(edit self) {
  @index.extend_to(@count(), lot => hashed(@codes[@bounds.at(lot)..@bounds.at(lot + 1)]))
}

// Returns a lot's encoding, or none if there's no such lot.
pub inline fn Catalogue.encoding(self, lot: Int) -> [u8]? {
  if lot < 0 or lot >= @count() { return none }

  // A lot's bounds and codes are seldom in the cache. Fetching the three cache lines where its
  // codes are likely to be lets both waits overlap.
  guess = @bounds.guess(lot)
  for line in 0..3 { @codes.prefetch(guess - 52 + 64 * line) }
  @codes_of(lot)
}

// Returns a lot's title, or none if there's no such lot. No other title is read.
pub fn Catalogue.title(self, lot: Int) -> List<u8>? {
  @symbol_table.decode(try @encoding(lot)) catch problem {
    panic("the catalogue's own encoding was refused: {problem}")
  }
}

// Returns the lots that have exactly this title, in order. The query is encoded once, and its bytes
// are compared with those of the lots that the index suggests. Nothing is decoded.
pub fn Catalogue.find(self, query: [u8]) -> List<Int> {
  wanted = @symbol_table.encode(query)
  var lots = List<Int>()
  @index.each_like(hashed(wanted), lot => {
    if @codes_of(lot) == wanted { lots.push(lot) }
  })

  lots.reverse()
  for lot in @index.count()..@count() {
    if @codes_of(lot) == wanted { lots.push(lot) }
  }

  lots
}

inline fn Catalogue.codes_of(self, lot: Int) -> [u8] {
  @codes[@bounds.at(lot)..@bounds.at(lot + 1)]
}
