# titlepack
This package keeps many short strings, such as the titles of a million auction lots, in about half
the room. You can still read, change or search for any one title without unpacking the others. It's a
library for programs that are written in Stet.

It's proved that every title reads back exactly, that a search finds just the lots with your title,
and that whatever you save loads unchanged. How well titles shrink, and the time and memory that the
calls take, are only tested or measured. [What's proved](#whats-proved) has the details.

## Packing and searching titles
Add the package to your program with `stet add PATH/TO/THIS/FOLDER auction/titlepack`. Each example
on this page is a whole program, and is followed by what it prints. To try one, save it as
src/main.stet, and run `stet run src/main.stet`.

First train a `Table` on a sample of your titles. It learns up to 255 common substrings, called
symbols, and writes each as one byte, called its code. Then keep the titles in a `Catalogue`, which
numbers its lots from 0 as they're added. A title can be any text or bytes.

```stet
import auction/titlepack { Catalogue, Table }

fn main() {
  titles = ["A pair of mahogany chairs", "A mahogany table, circa 1820", "A pair of vases"]
  trained = Table.train(titles.map(title => title.bytes))
  var catalogue = Catalogue.new(trained)
  for title in titles { catalogue.add(title) }

  // A title doesn't have to be in the sample.
  catalogue.add("A pair of globes")
  for lot in catalogue.find("A pair of globes") {
    if catalogue.title(lot) is some(title) { Console.print("lot {lot}: {title.utf8_lossy()}") }
  }
}
```
```
lot 3: A pair of globes
```

**Don't train on private titles, and don't add private substrings.** A table is saved whole, and keeps
its symbols when a title is withdrawn or corrected. One that was trained on a few titles can hold
nearly all of a title, for anyone with the saved table or catalogue to read.

demo/main.stet is a longer example, which packs 5,000 titles and shows how much they shrink. Run it
in this folder with `stet run demo/main.stet`.

## Changing and saving a catalogue
You can correct a lot's title, withdraw the lot or reinstate it. A withdrawn lot keeps its number,
which is never reused. A catalogue saves as bytes, which you can keep wherever you like.

```stet
import auction/titlepack { Catalogue, Table }

fn main() {
  titles = ["A pair of mahogany chairs", "A mahogany table, circa 1820", "A pair of vases"]
  var catalogue = Catalogue.new(Table.train(titles.map(title => title.bytes)))
  for title in titles { catalogue.add(title) }

  catalogue.correct(1, "A mahogany table, circa 1830")
  catalogue.withdraw(2)
  catalogue.correct(2, "A vase") catch reason { Console.print("refused: {reason}") }

  loaded = Catalogue.from_bytes(catalogue.to_bytes())
  Console.print("{loaded.count_on_offer()} of {loaded.count()} lots are on offer")
}
```
```
refused: the lot is withdrawn
2 of 3 lots are on offer
```

## Storing encodings yourself
You don't need a catalogue, since a title can be read from its own encoding and the table.

```stet
import auction/titlepack { Table }

fn main() {
  titles = ["A pair of mahogany chairs", "A mahogany table, circa 1820", "A pair of vases"]
  trained = Table.train(titles.map(title => title.bytes))
  saved = trained.to_bytes()
  codes = trained.encode("A pair of mahogany vases")

  title = Table.from_bytes(saved).decode(codes)
  Console.print("{title.utf8_lossy()}: {title.size} bytes are kept in {codes.size}")
}
```
```
A pair of mahogany vases: 24 bytes are kept in 10
```

Keep your encodings with the table that made them. Neither has a checksum, so another table, or
damage that leaves the bytes well formed, gives wrong titles and no failure.

## The calls
| Call | What it does |
|-|-|
| `Table.train(sample, rounds = 16)` | Learns a table, on several cores if the sample is large. Some ten thousand typical titles are plenty. |
| `Table.of(symbols)` | Makes a table of your own symbols, or fails with `BadTable`. |
| `to_bytes()`, `Table.from_bytes(bytes)` | Save a table in at most 2,300 bytes, and load it or fail with `BadTable`. |
| `encode(title)`, `encode_into(title, edit out)` | Encode any text or bytes. |
| `decode(codes)`, `decode_into(codes, edit out)` | Give back the title's bytes, or fail with `BadEncoding`. |
| `Catalogue.new(table)`, `add(title)` | Keep titles in memory, at 7 to 10 bytes each on top of their encodings. |
| `add_all(titles)` | Adds many titles in order, and encodes them on several cores. |
| `correct(lot, title)`, `withdraw(lot)` | Give a lot on offer a new title, or take it off offer. They fail with `BadChange`: `no_such_lot` or `withdrawn`. |
| `reinstate(lot, title)` | Puts a withdrawn lot back on offer, or fails with `BadChange`: `no_such_lot` or `on_offer`. |
| `add_symbol(symbol)` | Gives the catalogue's table one more symbol, and returns its code. It fails with `BadSymbol`, for the first that applies of `table_full`, `bad_size` and `already_in_table`. |
| `symbol_table`, `symbol_table.symbols` | The catalogue's table, and its symbols in order of code. |
| `title(lot)`, `encoding(lot)` | Read one lot, or return none if it's withdrawn or there's no such lot. |
| `is_withdrawn(lot)` | Whether there's such a lot, and it's withdrawn. |
| `find(query)` | Returns the lots on offer with exactly that title. It encodes the query once, and compares bytes with the few lots that an index suggests. |
| `count()`, `count_on_offer()` | The number of lots, with and without those that are withdrawn. |
| `stored_size()`, `index_size()` | The bytes that the lots fill, and the bytes that the index fills besides. Both include what changes have added, and leave out spare capacity. |
| `to_bytes()`, `Catalogue.from_bytes(bytes)` | Save a whole catalogue, and load it or fail with `BadCatalogue`. |

## What's proved
These hold of the code that you call, for every table, title and size of catalogue.

**Tables**
- A table always has at most 255 different symbols, of 1 to 8 bytes each. `Table.of` accepts exactly
  such lists, and training never comes up with any other.
- Training can't run forever, and the passes that read the sample and count its pairs can't panic.
- Training with no number of rounds is training with 16.
- When `Table.of` refuses a list, the reason that it gives is true, as is the code that it names.
- A saved table takes at most 2,300 bytes, and loads with the same symbols. `from_bytes` refuses any
  bytes that no table saves as. Damage inside a symbol can still load, as a different table.
- No input makes `to_bytes`, `from_bytes` or `Table.of` panic or run forever.

**Titles**
- `encode` and `encode_into` take the longest symbol that matches at each step, and escape a byte
  only if none does. An encoding is at most twice its title's size.
- Any title decodes exactly, even after its table has been saved and loaded.
- Under one table, two titles have equal encodings exactly when they're equal. A table that has been
  given another symbol counts as a different table.
- `decode` and `decode_into` refuse a dangling escape or a code that the table lacks, and nothing
  else. A refusal leaves your buffer as it was, and the `_into` calls only ever append to it.
- A refusal names the first fault in the codes, and an unknown code's position.
- No bytes make any of those four calls panic or run forever.

**Catalogues**
- `add` and `add_all` number lots in order, and never change an earlier one.
- `correct`, `withdraw` and `reinstate` do as you ask to that lot, and change no other. They're refused
  exactly when there's no such lot or it's in the wrong state. A refusal says which, and changes no lot.
- `add_symbol` puts the symbol last in the table, and returns its code. No other call changes the table.
- A symbol is refused exactly when the table is full, the symbol isn't 1 to 8 bytes long or the table
  already has it. A refusal gives the first of those reasons that applies, and changes nothing.
- Adding a symbol changes no lot's number or title, and neither withdraws nor reinstates any. Bytes
  that the table decoded before still decode as the same title.
- `title` and `encoding` return the last title that the lot was given and its encoding under the
  present table, or none if it's withdrawn or there's no such lot. `is_withdrawn`, `count` and
  `count_on_offer` agree with them.
- `find` returns every lot on offer that has exactly your title, once each and in order, and no other.
  That holds however the index's hashes collide.
- None of those calls, or `new`, can panic or run forever.

**Saved catalogues**
- A saved catalogue loads with the same table, numbers, titles and withdrawals, and all of the above
  holds of it.
- Catalogues with the same table and the same lots save as the same bytes, whatever their history.
- `from_bytes` refuses any bytes that no catalogue saves as. It always refuses a copy that's cut
  short, has bytes after its end or has any one byte changed.
- No input makes `to_bytes` or `from_bytes` panic or run forever.

**Where the proofs stop**
- They take the formats from format.stet, so that's the file to read against the spec.
  proofs/public_laws.stet has the laws that take several calls to state.
- They say nothing about speed, or about running out of memory.
- They trust the libraries that come with Stet. They also assume that sharing work among several cores
  gives the same result as doing it in order.
- In a program that imports the package, `stet prove` reports that it assumes the claims on
  `Index.update` and `Shelf.extend_to`. Those are proved here.

## What's only tested, or checked at run time
- Training isn't proved never to panic. It keeps run-time checks where it splits the sample, builds
  its matcher and chooses symbols, and only tests show that those pass.
- How well training compresses is only tested, since the proofs would allow an empty table. So are its
  counts, and that the same sample always gives the same table. The tests compare training with a
  plain version, on small samples and on one that's large enough to be split among cores.
- Which reason either `from_bytes` gives for a refusal is only tested, as is the lot that it names. So
  are the wording of every refusal, and what `stored_size` and `index_size` report.
- The limits on a changed catalogue's size and on a saved one's are only tested, as is that a false
  count costs no extra memory.
- Memory is only tested, in native builds. The limit on what a catalogue holds is checked after each
  call of drawn histories. What `encode` returns has no spare capacity, but a buffer that you give
  `encode_into` keeps the room that it took. What `decode` returns holds 128 bytes, or for a longer
  title up to about twice its size.
- That the index suggests few wrong lots is only tested. Its hash has no secret key, so someone who
  knows the table can make up titles that collide. A search for one of those compares them all,
  which is slow, but still right.
- Beside the proofs, the encoder and decoder are compared with plain versions that don't use
  format.stet, and a catalogue with a plain list. Scripts read back, change, add symbols to, save and
  load a million lots, and search 16.8 million. No test builds a catalogue of more than 4 GiB.
- A script runs each example on this page, and checks that it prints what's shown.

## Speed
bench/main.stet times these, on a million made-up titles with a long tail of names. The times are
medians on a shared x86-64 server, and can double when it's busy.

| Job | Four cores | One core |
|-|-|-|
| Train on 10,000 titles | 11 ms | 15 ms |
| Train on all of them | 430 ms | 1,250 ms |
| Pack them all with `add_all` | 45 ms | 140 ms |
| Pack them all with `add` | | 140 ms |
| Decode them all in order | | 35 ms |
| Read them all in scattered order | | 110 ms |
| Search a thousand times | | 0.2 ms |
| Change 100,000 in scattered order | | 140 ms |
| Save them all | | 35 ms |
| Load them all | | 210 ms |
| Add a symbol | | 180 ms |

Their 53 MB are kept in 23.2 MB, and the index takes 5 MB more. Real titles may shrink less: phrases
of English prose shrink about 1.8 times.

## Memory
**Between calls, a catalogue holds at most twice `stored_size() + index_size()`, plus its table and a
megabyte,** whatever its titles and history. Those two leave out spare capacity, and its lists grow by
doubling. A trained table takes about half a megabyte, and 0.1 ms to load, and the largest table takes
1.1 MB.

A call can need more while it runs. Encoding a title takes room for twice its size, and growing a list,
packing the lots again or adding a symbol holds the old copy until the new one is made.

The first change adds 4 bytes a lot to the index. Each change leaves the old encoding behind, and one
that brings the waste to about a third packs all the lots again, which takes about as long as saving.
So the lots and the index stay under twice what they'd fill if saved and loaded, plus a megabyte.
A catalogue that's only given new lots pays nothing for changes.

## Training
**Training can fall far short of the best table.** Take 10,000 titles of six words each, drawn from 200
random words of seven letters and a space. A table of those words shrinks them 8 times. Training finds
that table for some such samples, but for others it stops at 2.9 times, even with 100 rounds.

More rounds are worth trying if your titles repeat many long words that have little in common, or their
characters take several bytes each, as in Chinese. One Chinese sample took 31% less room after 16 rounds
than after 8. One sample of those random words shrank 3.4 times after 16 rounds, and 8 times after 32.
Made-up English titles gain under 1% after the 16th.

So try `Table.train(sample, 32)` and then 100, and compare the tables with `encoded_size`
[below](#what-free-codes-cost), since a round can also make one a little worse. Each round takes about
as long as the last, and training stops early if one changes nothing.

If you know your titles' words, make your own table with `Table.of(words)`. It takes up to 255 of 1 to 8
bytes each, so split a longer word. Give any codes that are left to common single bytes, since a byte
that no symbol covers takes two.

## Adding a substring
Training usually fills the table. To leave some codes free, make a table from fewer of its symbols, such
as the first 240. That can cost a lot of room, so [measure it first](#what-free-codes-cost). The sample
here is so small that it leaves most codes free anyway.

```stet
import auction/titlepack { Catalogue, Table }

fn main() {
  titles = ["A pair of mahogany chairs", "A mahogany table, circa 1820", "A pair of vases"]
  trained = Table.train(titles.map(title => title.bytes))
  roomy = Table.of(trained.symbols.first_items(240).list())
  var catalogue = Catalogue.new(roomy)
  lot = catalogue.add("A Fabergé egg")
  Console.print("the lot takes {catalogue.encoding(lot)?.size else 0} bytes")

  code = catalogue.add_symbol("Fabergé")
  Console.print("Fabergé has code {code}")
  Console.print("the lot takes {catalogue.encoding(lot)?.size else 0} bytes")
}
```
```
the lot takes 17 bytes
Fabergé has code 33
the lot takes 7 bytes
```

The new symbol takes the next free code, and the others keep theirs. The lots that are already there
use it too, since every lot is encoded again. That takes about as long as loading the catalogue, and
needs room for a second copy of the lots and the index meanwhile. There's no way to add several
symbols at once. One that cuts across better ones can make an encoding longer, and none can be taken
out again, so try it on a copy of the catalogue first.

A copy of the table that you took earlier is unchanged. An encoding that you took earlier still
decodes under the new table, but may differ from the same title's new one, so encode the title again
before you compare them.

## What free codes cost
A trained table's symbols are in the order that the last round chose them. Each time, it took the one
that it expected to cover the most bytes of the sample, allowing for those it had already taken, and
counting a single byte as two. Any codes that were left went to the bytes of those symbols.

**That isn't the order of what it costs to leave them out.** A late symbol is often a short one that
titles fall back on, and without it they need escapes. Keeping just the first 240 takes 2% to 3% more
room for English lot titles, but 18% more for random titles in A, C, G and T, and from about 25% to
over 40% more for those in 0 and 1. Leaving out others can cost much less.

To measure the cost, add up your sample's encodings under each table. Put your own titles in `sample`:

```stet
import auction/titlepack { Table }

fn main() {
  titles = made_up_titles()
  sample = titles.map(title => title[..])
  trained = Table.train(sample)
  Console.print("the whole table: {encoded_size(trained, sample)} bytes")

  for first in [240, 220] {
    var symbols = copy trained.symbols
    symbols.remove_range(min(first, symbols.size), min(first + 15, symbols.size))
    size = encoded_size(Table.of(symbols), sample)
    Console.print("without codes {first} to {first + 14}: {size} bytes")
  }
}

fn encoded_size(symbol_table: Table, sample: [[u8]]) -> Int {
  sample.sum(title => symbol_table.encode(title).size)
}

// 10,000 titles of 40 random letters.
fn made_up_titles() -> List<List<u8>> {
  var x = 1
  List.filled_by(10_000, _ => {
    List.filled_by(40, _ => {
      x = 48_271 * x % 2_147_483_647
      "ACGT"[x % 4]
    })
  })
}
```
```
the whole table: 104956 bytes
without codes 240 to 254: 123754 bytes
without codes 220 to 234: 108411 bytes
```

Here it costs 18% more room to leave out the last 15 symbols, and only 3% to leave out an earlier 15.
Leaving out a symbol changes the codes after it, so choose your table before you keep any encodings.

## How a title is encoded
A symbol has 1 to 8 bytes, and its code is its position in the table. A title is written from the
left, with the code of the longest symbol that matches at each step. The remaining code, 255, escapes
any byte that no symbol covers, so that byte takes two. The scheme is that of FSST (Boncz, Neumann and
Leis, 2020). format.stet defines all the formats.

## A saved catalogue
Numbers of a fixed size are big-endian.

| Bytes | What they hold |
|-|-|
| 4 | `TPC1`, whose last byte is the format's version |
| 8 | The number of bytes between these and the checksum |
| 8 | The number of lots, including those that are withdrawn |
| 2 | The size of the saved table |
| That size | The table, as it's saved alone |
| For each lot | 0 if it's withdrawn. Otherwise one more than its encoding's size, as the shortest LEB128 number, and then the encoding |
| 4 | The CRC-32, as in gzip, of all the bytes before these |

So it takes the table, the encodings, 26 bytes, and one or two for each lot whose encoding has at most
16,382 bytes. Old titles aren't saved, but the table's symbols may spell out much of them.

| `BadCatalogue` | Why the bytes were refused |
|-|-|
| `bad_signature` | They aren't a saved catalogue of this version. |
| `truncated`, `trailing_bytes` | There are too few or too many. |
| `bad_checksum` | They're damaged. |
| `bad_table(reason)` | The table is malformed, for this `BadTable` reason. |
| `false_count` | There are more or fewer lots than they say. |
| `bad_lot_size(lot)` | This lot's size is padded, unfinished or past the end. |
| `bad_encoding(lot)` | This is the first lot whose bytes aren't the table's own encoding of a title. |
