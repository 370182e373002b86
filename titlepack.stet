// Compresses short strings, such as the titles of auction lots, one at a time.
//
// This file only names the types that users get. Each one's calls are in the module that it's from.

pub module

import ./catalogue
import ./decoder
import ./table

// Up to 255 substrings, called symbols, each of which is written as a code of one byte.
pub type Table = table.Table

// Many titles, kept compressed under one table.
pub type Catalogue = catalogue.Catalogue

// Why a list of symbols or a saved table was refused.
pub type BadTable = table.BadTable

// Why an encoding was refused: `dangling_escape`, or `unknown_code` with the code's offset.
pub type BadEncoding = decoder.BadEncoding

// Why a change to a lot was refused: `no_such_lot`, `withdrawn` or `on_offer`.
pub type BadChange = catalogue.BadChange

// Why a catalogue refused a new symbol: `table_full`, `bad_size` or `already_in_table`.
pub type BadSymbol = catalogue.BadSymbol

// Why a saved catalogue was refused. `bad_encoding` and `bad_lot_size` have the first bad lot.
pub type BadCatalogue = catalogue.BadCatalogue
