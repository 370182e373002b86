# Notes

## Open questions about the spec
None.

## Rules that must always hold
1. I get back exactly the title that I put in, from its own bytes and the table alone, even if it's
   like nothing in the sample.
2. Under one table, two titles have the same encoding exactly when they're the same title.
3. Each step of an encoding uses the longest substring that matches, and a byte is escaped only if
   none does.
4. A table that I saved loads as the same table, and a malformed one is refused.
5. An encoding that ends in an escape, or has a code that the table lacks, is refused. No bytes crash
   the decoder.
6. Training on any sample gives a usable table of at most 255 substrings.
7. After any additions, changes, saves and loads, each lot keeps its number, and has the last title
   that I gave it unless it's withdrawn.
8. A search finds every lot on offer with my title, once each and in order of number, and no other.
9. A catalogue that I saved loads as the same catalogue, and bytes that no catalogue saves as are
   refused, without a crash or a hang.
10. Adding a substring changes no lot's number or title, and neither withdraws nor reinstates any lot.
11. Bytes that the catalogue's table decoded before I added a substring still decode as the same title.
12. Between calls, a catalogue never holds more than twice what it reports for its lots and index, plus
    its table and a megabyte, whatever its titles and history.
13. Training with no number of rounds gives the same table as training with 16.

## Other rules
- A substring has 1 to 8 bytes. Titles are equal when their bytes are.
- The same sample and number of rounds always give the same table. An empty sample, or no rounds,
  gives an empty table, which escapes every byte.
- The empty title is a title, and its encoding is empty. A withdrawn lot has neither.
- `decode` accepts well-formed bytes that `encode` wouldn't have written, such as an escape of a byte
  that has a symbol. Loading a catalogue refuses them, and names the first such lot.
- A refused encoding adds nothing to the caller's buffer.
- Lots are numbered from 0 as they're added. A withdrawn lot's number is never reused.
- Only a lot on offer can be corrected, even to its present title, or withdrawn. Only a withdrawn one
  can be reinstated. A refusal changes nothing, and a lot that isn't there isn't withdrawn.
- A substring that's added to a catalogue takes the next free code, and comes last in its table. Other
  substrings keep their codes, and an earlier copy of the table is unchanged.
- It's refused for the first of these that applies: the table has 255 substrings, the new one isn't 1
  to 8 bytes long, or the table already has it. A refusal changes nothing.
- The lots that are already there use an added substring too, as rules 3, 8 and 9 need. So a lot's
  encoding can change, and can even grow.
- In a million lots, 100,000 scattered changes take about a second at most, however many lots share
  a title, and searches stay quick. Saving or loading them takes well under a second.
- The lots and the index never fill more than twice what they would if saved and loaded, plus a
  megabyte. A catalogue that's only given new lots pays nothing for changes or added substrings.
- Catalogues with the same table and lots save as the same bytes, whatever their history. With
  ordinary titles, those are at most the saved table, the encodings, two for each lot and 100 more.
  A title is ordinary if its encoding has at most 16,382 bytes.
- A table's substrings don't count as a trace of a withdrawn title, even if they hold most of it.
- A saved catalogue that's cut short, has bytes after its end or has any one byte changed is always
  refused. A table that's saved alone has no checksum.
