// These let catalogue.tests see how much the index helps a search, which no answer shows.

pub fn unindexed_count(lots: Lots) -> Int { lots.count() - lots.index.count() }

pub fn suggestions(lots: Lots, codes: [u8]) -> List<Int> { lots.index.lots_like(hashed(codes)) }
