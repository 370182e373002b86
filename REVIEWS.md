# Reviews

## 2027-01-07, at 7cb467b
**No bug found.** Everything was tried from a built program that imports the package.

- 600,000 random steps (add, correct, withdraw, reinstate, add a symbol, save and load) agreed with a
  plain list and the plain encoder. They used empty and full tables, symbols that overlap, the bytes
  0 and 255, and empty and long titles. The limit on a changed catalogue's size held.
- Training agreed with the plain version on 600 samples, with many ties, wide alphabets and titles at
  a window's edge. Blank, repeated, sorted, padded and Chinese titles, one title of 200 MB and 1,000
  rounds gave no panic or stall. Keeping the first 240 symbols cost at most about 4% more room.
- A saved catalogue was cut at every byte, and edited 200,000 times with its checksum put right. Each
  copy was refused, or saved as the same bytes with every lot findable. One saved as a title of
  another read back.
- A catalogue that saves as 4.6 GB was changed, given a symbol, saved, loaded, read and searched.
- In a million lots, numbered titles, a million equal ones, changing the last lot again and again,
  changes beside a 20 MB title, and `add_all` of one title at a time were all quick. A table that was
  given 255 symbols one by one saved the same catalogue as one that had them from the start.
- README.md's examples run, and its refusals can be told apart and printed.

### For the owner to decide
README.md or NOTES.md names each of these, so none is counted as a bug.

1. **Encodings kept outside a catalogue can stop matching after `add_symbol`, with no failure.** Encode
   "elm chair", add the symbol "elm ", and encode it again: the bytes differ, though both decode. A
   program that compares its stored encodings with a new query misses them. `find` is still right.
2. **A table that's saved alone can be damaged and still load.** Save the table whose only symbol is
   "oak", and change byte 6 to `y`. It loads, and code 0 reads as "yak". Should it have a checksum,
   as a saved catalogue does?
3. **Every added symbol encodes all the lots again, and there's no way to add several at once.** In a
   million lots, 15 symbols took 3.6 s and 255 took 77 s. One took 17 s in the 4.6 GB catalogue.
4. **A symbol can make a catalogue larger, and can't be taken out.** With the benchmark's million
   titles and the first 240 symbols, adding "A pair" cost 212 KB of 24 MB. Trying it on a copy of the
   catalogue first is the only way to know.
5. **Someone who has the table can slow searches down.** With 100,000 titles made to share a hash, a
   search for one of them took 1.3 ms, where under a microsecond is usual. The answers were right.
   It matters only if strangers can submit titles.

A withdrawn title can still be pieced together from a table that was trained on it and one other. The
last ticket accepts that, and README.md warns of it.

## 2027-01-07, at 2a6410a
**No bug found.** This looked where the review above didn't, from programs that add the package with
`stet add`.

- 45,706 saved tables and catalogues came from a separate writer in Python, most with one kind of
  fault planted and a right checksum. Each good one loaded, and each bad one was refused for the right
  reason, naming the right lot or symbol.
- One job (train, `add_all`, withdraw, add a symbol, save, search) gave the same answers on one core
  and on four, in 16 tasks at once, inside other parallel work and in a canceled task. Limits on memory
  and time stopped it over 100 times, and later runs were still right.
- A like job gave the same answers natively, in a `--dev` build, in JavaScript and in WebAssembly.
  README.md's first example passes `stet release`, and `stet prove deps` passes there.
- Training ran on real prose, source code, UTF-16, UTF-32, identifiers, noise and 4,000 random samples,
  at each number of rounds up to 8. It never panicked, and on the random samples the default was at
  most 7% worse than stopping earlier.
- In a million lots, these were all quick: changes at regular strides, adding, correcting and searching
  in turn, withdrawing every lot and reinstating them backwards, and titles that differ in just three
  bytes. The limit on a changed catalogue's size held with up to 4 million empty titles.
- 16.8 million lots took 200,000 changes, half of them around lot 2^24, and then a symbol, a save and a
  load. Every search agreed with a plain list.

### For the owner to decide
The five above still stand. These aren't counted as bugs either, since the spec leaves training's
details to the builder, and is about short titles.

1. **Training can stop far short of the best table.** Make 10,000 titles of six words each, drawn from
   200 random words of seven letters and a space. A table of those words would shrink them 8 times.
   The trained one shrinks such titles 2.4 times, or 3.1 after 100 rounds, though with 100 words it
   reaches 8. With 200 Chinese words of two characters, the default 8 rounds give 3.5 and 20 give 5.8,
   of a possible 6. README.md doesn't say that more rounds can help so much. On English prose they don't.
2. **A huge title can leave far more spare memory than README.md says.** It says that spare capacity
   "can add as much again". Take the table whose only symbol is "mahogany", and `add` that word
   repeated 2,500,000 times as one title. The catalogue reports 2.5 MB, and holds 40 MB. With `add_all`
   it holds 2.7 MB, until `add_symbol` takes it to 40 MB too. Saving and loading frees the rest.
3. **Keeping the first 240 symbols can cost more than the 4% found above.** Random titles in the four
   letters ACGT took 13% more room, and those in 0 and 1 took 41% more. Real text took at most 3% more.
