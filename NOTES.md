# Notes

## Open questions about the spec
None.

## Rules that must always hold
1. I get back exactly the title that I put in, from its own bytes and the table alone, even if it's
   like nothing in the sample.
2. Under one table, two titles have the same encoding exactly when they're the same title.
3. Each step of an encoding uses the longest substring that matches, and a byte is escaped only if
   none does.
4. An encoding that ends in an escape, or has a code that the table lacks, is refused. No bytes crash
   the decoder.
5. Training on any sample gives a usable table of at most 255 substrings. With no number of rounds,
   it gives the same table as with 16.
6. A table or a catalogue that I saved loads as the same one. Bytes that none saves as are refused,
   without a crash or a hang.
7. Each lot keeps its number, and has the last title that I gave it unless I withdrew it, whatever
   lots or substrings I add, and whatever I change, save or load.
8. A search finds every lot on offer with my title, once each and in order of number, and no other.
9. Bytes that a catalogue's table decoded before I added a substring still decode as the same title.
10. Between calls, a catalogue never holds more than twice what it reports for its lots and index, plus
    its table and a megabyte, whatever its titles and history.

## Other rules
- Titles are equal when their bytes are.
- The empty title is a title, and its encoding is empty.
- A lot on offer can be corrected to the title that it already has.
- An empty sample, or no rounds, gives an empty table, which escapes every byte.
- In a million lots, 100,000 scattered changes take about a second at most, however many lots share
  a title, and searches stay quick. Saving or loading them takes well under a second.
