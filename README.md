# titlepack
Compresses short strings, such as the titles of auction lots, so that each can still be read and
compared alone. It learns up to 255 common substrings (symbols) of 1 to 8 bytes from a sample, and
writes each title by longest match, with one byte for each symbol. The remaining code, 255, escapes
any byte that no symbol covers. The scheme is that of FSST (Boncz, Neumann and Leis, 2020).

Add it to a program with `stet add PATH/TO/THIS/FOLDER auction/titlepack`, and then:

```stet
import auction/titlepack { Catalogue, Table }

fn main() {
  titles = ["A pair of mahogany chairs", "A mahogany table, circa 1820", "A pair of vases"]
  trained = Table.train(titles.map(title => title.bytes))

  // Keep the titles in a Catalogue...
  var catalogue = Catalogue.new(trained)
  for title in titles { catalogue.add(title) }
  for lot in catalogue.find("A pair of vases") {
    if catalogue.title(lot) is some(title) { Console.print("lot {lot}: {title.utf8_lossy()}") }
  }

  // ...or store the table and each title's bytes wherever you like.
  saved = trained.to_bytes()
  codes = trained.encode("A pair of globes")
  Console.print(Table.from_bytes(saved).decode(codes).utf8_lossy())
}
```

demo/main.stet is a longer example, which `stet build demo/main.stet -o tmp/demo` builds.

| Call | What it does |
|-|-|
| `Table.train(sample, rounds = 8)` | Learns a table, on several cores if the sample is large. Some ten thousand typical titles are plenty. |
| `Table.of(symbols)` | Makes a table of your own symbols, or fails with `BadTable`. |
| `to_bytes()`, `Table.from_bytes(bytes)` | Save a table in at most 2,300 bytes, and load it or fail with `BadTable`. |
| `encode(title)`, `encode_into(title, edit out)` | Encode any text or bytes. |
| `decode(codes)`, `decode_into(codes, edit out)` | Give back the title's bytes, or fail with `BadEncoding`. |
| `Catalogue.new(table)`, `add(title)` | Keep titles in memory, at 7 to 10 bytes each on top of their encodings. |
| `add_all(titles)` | Adds many titles in order, and encodes them on several cores. |
| `title(lot)`, `encoding(lot)` | Read one lot, or return none if there's no such lot. |
| `find(query)` | Returns the lots with exactly that title. It encodes the query once, and compares bytes with the few lots that an index suggests. |
| `count()` | The number of lots. |
| `stored_size()`, `index_size()` | The bytes that the lots fill, and the bytes that the index fills besides. |

Keep encodings with the table that made them. There's no checksum, so another table, or damage that
leaves the bytes well formed, gives wrong titles and no failure. format.stet defines both formats.

## Speed
bench/main.stet times these, on a million made-up titles with a long tail of names. The times are
medians on a shared x86-64 server, and can double when it's busy.

| Job | Four cores | One core |
|-|-|-|
| Train on 10,000 titles | 5 ms | 8 ms |
| Train on all of them | 190 ms | 680 ms |
| Pack them all with `add_all` | 45 ms | 140 ms |
| Pack them all with `add` | | 140 ms |
| Decode them all in order | | 35 ms |
| Read them all in scattered order | | 110 ms |
| Search a thousand times | | 0.2 ms |

Their 53 MB are kept in 23.5 MB, and the index takes 5 MB more. A catalogue's lists grow by doubling,
so their spare capacity can add as much again. A trained table takes about half a megabyte, and
0.1 ms to load, and the largest table takes 1.1 MB. Real titles may shrink less: phrases of English
prose shrink about 1.8 times.

## What's proved
These hold of the code that you call, for every table, title and size of catalogue.

**Tables**
- A table always has at most 255 different symbols, of 1 to 8 bytes each. `Table.of` accepts exactly
  such lists, and training never comes up with any other.
- Training can't run forever, and the passes that read the sample and count its pairs can't panic.
- When `Table.of` refuses a list, the reason that it gives is true, as is the code that it names.
- A saved table takes at most 2,300 bytes. It loads with the same symbols, and `from_bytes` refuses
  any bytes that aren't some table's.
- No input makes `to_bytes`, `from_bytes` or `Table.of` panic or run forever.

**Titles**
- `encode` and `encode_into` take the longest symbol that matches at each step, and escape a byte
  only if none does. An encoding is at most twice its title's size.
- Any title decodes exactly, even after its table has been saved and loaded.
- Under one table, two titles have equal encodings exactly when they're equal.
- `decode` and `decode_into` refuse a dangling escape or a code that the table lacks, and nothing
  else. A refusal leaves your buffer as it was, and the `_into` calls only ever append to it.
- A refusal names the first fault in the codes, and an unknown code's position.
- No bytes make any of those four calls panic or run forever.

**Catalogues**
- `add` and `add_all` number lots in order, and never change an earlier one. `count` counts them.
- `title` and `encoding` return those of the title that was added, or none if there's no such lot.
- `find` returns every lot that has exactly your title, once each and in order, and no other. That
  holds however the index's hashes collide.
- None of `new`, `add`, `add_all`, `count`, `title`, `encoding` and `find` can panic or run forever.

**Where the proofs stop**
- They take the formats from format.stet, so that's the file to read against the spec. proved.stet
  has the laws that take several calls to state.
- They say nothing about speed, or about running out of memory.
- They trust Stet's standard library, and that work on several cores has a plain loop's result.
- For the catalogue, `stet prove` reports one assumption: that hashing a lot returns where a claim
  does it. The code makes the same call in `Lots.update_index`, which is proved to return.

## What's only tested, or checked at run time
- Training keeps run-time guards where it splits the sample, builds its matcher and chooses symbols,
  and that those never panic is only tested. So are that its counts are right, how well it
  compresses, and that the same sample always gives the same table. The proofs would allow an empty
  table. It's compared with a plain version, on one part and on several.
- Which reason `from_bytes` gives for a refusal is only tested. So are the wording of every refusal,
  and what `stored_size` and `index_size` report.
- Memory is only tested. What `encode` returns has no spare capacity. What `decode` returns holds 128
  bytes, or for a longer title up to about twice its size.
- That the index suggests few wrong lots is only tested. Its hash has no secret key, so someone who
  knows the table can make up titles that collide. A search for one of those compares them all,
  which is slow, but still right.
- Beside the proofs, the encoder and decoder are compared with plain versions that don't use
  format.stet, and a catalogue with a plain list. Scripts read back a million lots, and search 16.8
  million. No test builds a catalogue of more than 4 GiB.
