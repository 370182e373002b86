// Keeps many titles compressed under one table, with an index for searches.
import crc
import leb128
import ./format {
  catalogue_body, catalogue_signature, decoding, encoding, is_table, lot_encoding, lot_entries,
  lot_entry, max_symbol_size, max_symbols, saved_catalogue, saved_table, sealed,
}
import ./lots { Lots, are_positions }
import ./proofs/format_laws {
  decodes_exactly, decodes_with_more_symbols, equal_exactly_when_titles_are,
}
import ./store { Store }
import ./table { BadTable, Table }

part catalogue_saving, proofs/catalogue_saving

// `titles` has the last title that each lot was given, or none if it's withdrawn. It's only there
// for claims, and takes no memory.
pub type Catalogue {
  pub readonly symbol_table: Table,
  pub readonly titles: ProofOnly<List<List<u8>?>>,
  lots: Lots,
}
  claim @lots.encodings() == @titles.map(title => lot_encoding(@symbol_table.symbols, title))
  claim every pub method { @titles.size >= old @titles.size }
  claim every pub method except [add_symbol] { @symbol_table.symbols == old @symbol_table.symbols }
  claim every pub method except [correct, withdraw, reinstate] {
    (old @titles).is_prefix_of(@titles)
  }

// Why a change to a lot was refused.
pub type BadChange = no_such_lot | withdrawn | on_offer

pub BadChange is Shown {
  fn text(self) -> Text {
    match self {
      :no_such_lot => "there's no such lot"
      :withdrawn => "the lot is withdrawn"
      :on_offer => "the lot is already on offer"
    }
  }
}

// Why a new symbol was refused.
pub type BadSymbol = table_full | bad_size | already_in_table

pub BadSymbol is Shown {
  fn text(self) -> Text {
    match self {
      :table_full => "the table already has {max_symbols} symbols"
      :bad_size => "the symbol isn't 1 to {max_symbol_size} bytes long"
      :already_in_table => "the table already has the symbol"
    }
  }
}

pub fn Catalogue.new(take symbol_table: Table) -> Catalogue {
  claim never panics
  claim terminates
  claim result.titles.is_empty() and result.symbol_table.symbols == symbol_table.symbols

  Catalogue { symbol_table, titles: proof_only([]), lots: Lots.new() }
}

// The number of lots, including those that are withdrawn.
pub fn Catalogue.count(self) -> Int {
  claim never panics
  claim terminates
  claim result == @titles.size

  @lots.count()
}

// The number of lots that aren't withdrawn.
pub fn Catalogue.count_on_offer(self) -> Int {
  claim never panics
  claim terminates
  claim result == @titles.count(title => title is not none)

  @count() - @lots.withdrawn_count()
}

// Whether there's such a lot, and it's withdrawn.
pub fn Catalogue.is_withdrawn(self, lot: Int) -> Bool {
  claim never panics
  claim terminates
  claim result == (0 <= lot < @titles.size and @titles[lot] is none)

  @lots.is_withdrawn(lot)
}

inline fn Catalogue.has_lot(self, lot: Int) -> Bool { 0 <= lot < @count() }

// The bytes that the encodings and their bounds fill, with whatever changes have added, but without
// the table, the index or any spare capacity.
pub fn Catalogue.stored_size(self) -> Int { @lots.stored_size() }

// The bytes that the index for searches fills, without any spare capacity.
pub fn Catalogue.index_size(self) -> Int { @lots.index_size() }

// Adds a title, and returns its lot's number.
pub fn Catalogue.add(edit self, title: [u8]) -> ignorable Int {
  claim never panics
  claim terminates
  claim @titles == old @titles + [some(title)] and result == old @titles.size

  @lots.add(@symbol_table, title)
  @titles = proof_only(@titles + [some(title)])
  @count() - 1
}

// Adds titles in order, as `add` would, but encodes them on several cores.
pub fn Catalogue.add_all(edit self, titles: [[u8]]) {
  claim never panics
  claim terminates
  claim @titles == old @titles + titles.map(title => some(title))

  @lots.add_all(@symbol_table, titles)
  @titles = proof_only(@titles + titles.map(title => some(title)))
}

// Gives a lot that's on offer a new title.
pub fn Catalogue.correct(edit self, lot: Int, title: [u8]) fails BadChange {
  claim never panics
  claim terminates
  claim match (old @titles).get(lot) {
    some(some(_)) => succeeds
    some(none) => fails :withdrawn
    none => fails :no_such_lot
  }

  claim @titles == if succeeds { (old @titles).with_item_at(lot, some(title)) } else { old @titles }

  if not @has_lot(lot) { fail :no_such_lot }
  if @is_withdrawn(lot) { fail :withdrawn }
  @set_title(lot, title)
}

// Takes a lot off offer, and forgets its title. Its number isn't reused.
pub fn Catalogue.withdraw(edit self, lot: Int) fails BadChange {
  claim never panics
  claim terminates
  claim match (old @titles).get(lot) {
    some(some(_)) => succeeds
    some(none) => fails :withdrawn
    none => fails :no_such_lot
  }

  claim @titles == if succeeds { (old @titles).with_item_at(lot, none) } else { old @titles }

  if not @has_lot(lot) { fail :no_such_lot }
  if @is_withdrawn(lot) { fail :withdrawn }
  @set_title(lot, none)
}

// Puts a withdrawn lot back on offer, with this title.
pub fn Catalogue.reinstate(edit self, lot: Int, title: [u8]) fails BadChange {
  claim never panics
  claim terminates
  claim match (old @titles).get(lot) {
    some(some(_)) => fails :on_offer
    some(none) => succeeds
    none => fails :no_such_lot
  }

  claim @titles == if succeeds { (old @titles).with_item_at(lot, some(title)) } else { old @titles }

  if not @has_lot(lot) { fail :no_such_lot }
  if not @is_withdrawn(lot) { fail :on_offer }
  @set_title(lot, title)
}

// Gives a lot a new title, or with none, withdraws it.
inline fn Catalogue.set_title(edit self, lot: Int, title: [u8]?) {
  proved require 0 <= lot < @titles.size
  claim @titles == (old @titles).with_item_at(lot, title)

  codes = title.map(given => @symbol_table.encode(given))
  @lots.change(lot, codes)
  @titles = proof_only(@titles.with_item_at(lot, title))
}

// Gives the table one more symbol, and returns its code. Every lot is encoded again, so this takes
// about as long as loading the catalogue.
pub fn Catalogue.add_symbol(edit self, symbol: [u8]) -> ignorable u8 fails BadSymbol {
  spec symbols = old @symbol_table.symbols
  claim never panics
  claim terminates
  claim if symbols.size == 255 {
    fails :table_full
  } else if not (1 <= symbol.size <= 8) {
    fails :bad_size
  } else if symbols.has(symbol) {
    fails :already_in_table
  } else {
    succeeds and result == symbols.size and @symbol_table.symbols == symbols + [symbol]
  }

  claim if fails { identical(self, old self) }

  // No lot changes, and bytes that decoded before still give the same title.
  claim @titles == old @titles
  claim every codes: List<u8> {
    if decoding(symbols, codes) is some(title) {
      decoding(@symbol_table.symbols, codes) == some(title)
    }
  }

  code = @symbol_table.symbols.size
  if code == max_symbols { fail :table_full }
  if symbol.is_empty() or symbol.size > max_symbol_size { fail :bad_size }
  if @symbol_table.symbols.has(symbol) { fail :already_in_table }

  extended = Table.of(@symbol_table.symbols + [symbol.list()]) catch _ { never }
  prove every codes: List<u8> {
    if decoding(symbols, codes) is some(title) { decoding(extended.symbols, codes) == some(title) }
  } by {
    decodes_with_more_symbols(symbols, extended.symbols, codes)
  }

  @lots = @lots_under(extended)
  @symbol_table = extended
  u8(code)
}

// Returns the lots as another table encodes them. A new symbol leaves the old encodings readable,
// but a search would miss any that it changes, and loading would refuse them.
fn Catalogue.lots_under(self, symbol_table: Table) -> Lots {
  claim never panics
  claim terminates
  claim result.encodings() == @titles.map(title => lot_encoding(symbol_table.symbols, title))

  var kept = Store.new()
  for lot in 0..@count() {
    if @title(lot) is some(title) { kept.add(symbol_table, title) } else { kept.add_codes(none) }
  }

  Lots.of(kept)
}

// Returns a lot's encoding, or none if it's withdrawn or there's no such lot.
pub inline fn Catalogue.encoding(self, lot: Int) -> [u8]? {
  claim never panics
  claim terminates
  claim match @titles.get(lot) {
    some(some(title)) => result == some(encoding(@symbol_table.symbols, title))
    else => result is none
  }

  if not @has_lot(lot) { return none }
  @lots.prefetch(lot)
  @lots.codes_of(lot)
}

// Returns a lot's title, or none if it's withdrawn or there's no such lot. No other title is read.
pub fn Catalogue.title(self, lot: Int) -> List<u8>? {
  claim never panics
  claim terminates
  claim result == if 0 <= lot < @titles.size { @titles[lot] } else { none }

  proof if @titles.get(lot) is some(some(title)) { decodes_exactly(@symbol_table.symbols, title) }
  @symbol_table.decode(try @encoding(lot)) catch _ { never }
}

// Returns the lots on offer that have exactly this title, in order. The query is encoded once, and
// its bytes are compared with those of the lots that the index suggests. Nothing is decoded.
pub fn Catalogue.find(self, query: [u8]) -> List<Int> {
  claim never panics
  claim terminates
  claim are_positions(result, @titles, query)

  prove every lot, title in @titles {
    (@lots.encodings()[lot] == some(encoding(@symbol_table.symbols, query)))
      == (title == some(query))
  } by {
    if title is some(given) {
      equal_exactly_when_titles_are(@symbol_table.symbols, given, query)
    }
  }

  @lots.find(@symbol_table.encode(query))
}
