# Reviews

## 2027-01-07, at 7cb467b
**No bug found.** Everything was tried from a built program that imports the package.

- 600,000 random steps (add, correct, withdraw, reinstate, add a symbol, save and load) agreed with a
  plain list and the plain encoder. They used empty and full tables, symbols that overlap, the bytes
  0 and 255, and empty and long titles. The limit on a changed catalogue's size held.
- Training agreed with the plain version on 600 samples, with many ties, wide alphabets and titles at
  a window's edge. Blank, repeated, sorted, padded and Chinese titles, one title of 200 MB and 1,000
  rounds gave no panic or stall. Keeping the first 240 symbols cost at most about 4% more room.
- A saved catalogue was cut at every byte, and edited 200,000 times with its checksum put right. Each
  copy was refused, or saved as the same bytes with every lot findable. One saved as a title of
  another read back.
- A catalogue that saves as 4.6 GB was changed, given a symbol, saved, loaded, read and searched.
- In a million lots, numbered titles, a million equal ones, changing the last lot again and again,
  changes beside a 20 MB title, and `add_all` of one title at a time were all quick. A table that was
  given 255 symbols one by one saved the same catalogue as one that had them from the start.
- README.md's examples run, and its refusals can be told apart and printed.

### For the owner to decide
README.md or NOTES.md names each of these, so none is counted as a bug.

1. **Encodings kept outside a catalogue can stop matching after `add_symbol`, with no failure.** Encode
   "elm chair", add the symbol "elm ", and encode it again: the bytes differ, though both decode. A
   program that compares its stored encodings with a new query misses them. `find` is still right.
2. **A table that's saved alone can be damaged and still load.** Save the table whose only symbol is
   "oak", and change byte 6 to `y`. It loads, and code 0 reads as "yak". Should it have a checksum,
   as a saved catalogue does?
3. **Every added symbol encodes all the lots again, and there's no way to add several at once.** In a
   million lots, 15 symbols took 3.6 s and 255 took 77 s. One took 17 s in the 4.6 GB catalogue.
4. **A symbol can make a catalogue larger, and can't be taken out.** With the benchmark's million
   titles and the first 240 symbols, adding "A pair" cost 212 KB of 24 MB. Trying it on a copy of the
   catalogue first is the only way to know.
5. **Someone who has the table can slow searches down.** With 100,000 titles made to share a hash, a
   search for one of them took 1.3 ms, where under a microsecond is usual. The answers were right.
   It matters only if strangers can submit titles.

A withdrawn title can still be pieced together from a table that was trained on it and one other. The
last ticket accepts that, and README.md warns of it.
