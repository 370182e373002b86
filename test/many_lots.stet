// Searches a catalogue with more lots than one shelf of the index holds, which is 2^24 - 1.
import titlepack { Catalogue, Table }

const lot_count = (1 << 24) + 1000

// Titles repeat after this many lots, so that the first few thousand are on both shelves.
const period = (1 << 24) - 3000

fn title_of(lot: Int) -> [u8; 4] { u32(lot % period).le_bytes() }

fn main() {
  var catalogue = Catalogue.new(Table.of(List.filled_by(255, code => [u8(code)])))
  for lot in 0..lot_count { catalogue.add(title_of(lot)) }

  for lot in 0..lot_count by 101 { confirm_found(catalogue, lot) }
  for lot in lot_count - 2000..lot_count { confirm_found(catalogue, lot) }
  for bits in 1..=24 {
    for lot in (1 << bits) - 2..=(1 << bits) { confirm_found(catalogue, lot) }
  }

  for absent in period..period + 10_000 {
    if not catalogue.find(u32(absent).le_bytes()).is_empty() { panic("{absent} was never added") }
  }
}

fn confirm_found(catalogue: Catalogue, lot: Int) {
  expected = [lot % period, lot % period + period].filter(twin => twin < lot_count)
  found = catalogue.find(title_of(lot))
  if found != expected {
    panic("a search for lot {lot} found {found}, and not {expected}")
  }

  if catalogue.title(lot) != some(title_of(lot).list()) { panic("lot {lot} has another title") }
}
