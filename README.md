# titlepack
Compresses short strings, such as the titles of auction lots, so that each can still be read and
compared alone. It learns up to 255 common substrings (symbols) of 1 to 8 bytes from a sample, and
writes each title by longest match, with one byte for each symbol. The remaining code, 255, escapes
any byte that no symbol covers. The scheme is that of FSST (Boncz, Neumann and Leis, 2020).

Add it to a program with `stet add PATH/TO/THIS/FOLDER auction/titlepack`, and then:

```stet
import auction/titlepack { Catalogue, Table }

fn main() {
  titles = ["A pair of mahogany chairs", "A mahogany table, circa 1820", "A pair of vases"]
  trained = Table.train(titles.map(title => title.bytes))

  // Keep the titles in a Catalogue...
  var catalogue = Catalogue.new(trained)
  for title in titles { catalogue.add(title) }
  for lot in catalogue.find("A pair of vases") {
    if catalogue.title(lot) is some(title) { Console.print("lot {lot}: {title.utf8_lossy()}") }
  }

  // ...or store the table and each title's bytes wherever you like.
  saved = trained.to_bytes()
  codes = trained.encode("A pair of globes")
  Console.print(Table.from_bytes(saved).decode(codes).utf8_lossy())
}
```

demo/main.stet is a longer example, which `stet build demo/main.stet -o tmp/demo` builds.

| Call | What it does |
|-|-|
| `Table.train(sample, rounds = 8)` | Learns a table, on several cores if the sample is large. Some ten thousand typical titles are plenty. |
| `Table.of(symbols)` | Makes a table of your own symbols, or fails with `BadTable`. |
| `to_bytes()`, `Table.from_bytes(bytes)` | Save a table in at most 2,300 bytes, and load it or fail with `BadTable`. |
| `encode(title)`, `encode_into(title, edit out)` | Encode any text or bytes. |
| `decode(codes)`, `decode_into(codes, edit out)` | Give back the title's bytes, or fail with `BadEncoding`. |
| `Catalogue.new(table)`, `add(title)` | Keep titles in memory, at 7 to 10 bytes each on top of their encodings. |
| `add_all(titles)` | Adds many titles in order, and encodes them on several cores. |
| `title(lot)`, `encoding(lot)` | Read one lot, or return none if there's no such lot. |
| `find(query)` | Returns the lots with exactly that title. It encodes the query once, and compares bytes with the few lots that an index suggests. |
| `count()` | The number of lots. |
| `stored_size()`, `index_size()` | The bytes that the lots fill, and the bytes that the index fills besides. |

Keep encodings with the table that made them. There's no checksum, so another table, or damage that
leaves the bytes well formed, gives wrong titles and no failure. format.stet defines both formats.

## Speed
bench/main.stet times these, on a million made-up titles with a long tail of names. The times are
medians on a shared x86-64 server, and can double when it's busy.

| Job | Four cores | One core |
|-|-|-|
| Train on 10,000 titles | 5 ms | 8 ms |
| Train on all of them | 190 ms | 680 ms |
| Pack them all with `add_all` | 45 ms | 140 ms |
| Pack them all with `add` | | 140 ms |
| Decode them all in order | | 35 ms |
| Read them all in scattered order | | 110 ms |
| Search a thousand times | | 0.2 ms |

Their 53 MB are kept in 23.5 MB, and the index takes 5 MB more. A full table takes about half a
megabyte, and 0.1 ms to load. Real titles may shrink less: phrases of English prose shrink about 1.8
times.

## What's proved
- A table always has at most 255 different symbols, of 1 to 8 bytes each. `Table.of` accepts exactly
  such lists.
- A saved table loads with the same symbols, and `from_bytes` refuses all other bytes. That
  `from_bytes` and `Table.of` never panic while they build the encoder is only tested.
- No bytes make `decode` or `decode_into` panic, short of running out of memory.
- By the format's rules, any title decodes exactly, two titles have equal encodings exactly when
  they're equal, an encoding is at most twice its title's size, and a dangling escape is invalid
  (proved.stet). That the fast encoder and decoder follow those rules is only tested.

## What's only tested, or checked at run time
- The encoder and decoder are compared with the format's rules and with plain versions, on crowded
  tables, lot titles and generated bytes. The encoder keeps run-time guards, as it's built and as it
  runs.
- Training is compared with a plain version, and tested for how well it compresses. That it gives a
  valid table is checked on every call.
- A catalogue is compared with a plain list of titles, and every one of the million is read back.
  Its offsets are tested past 4 GiB, but no catalogue of that size has been built. Its index starts
  a new part every 16 million lots, which is tested with small parts.
