# Notes

## Open questions about the spec
- **How short is a "short substring"?** Taken as 1 to 8 bytes, so that each fits in one machine word.
- **What is an equal title?** Taken as the same bytes. Case, spacing and Unicode forms all count.
- **Is a table with a damaged symbol "malformed"?** Taken as no. A saved table has no checksum, so it
  loads, and gives wrong titles. A checksum would catch that, but needs a new version of the format.
- **Should `decode` refuse bytes that `encode` wouldn't have written?** Taken as no, so two encodings
  from elsewhere can differ and still give one title. Refusing them means encoding each title again.
- **Should a catalogue be saved as a whole?** Taken as no, so loading one means adding each title again.

## Rules that must always hold
1. I get back exactly the title that I put in, from its own bytes and the table alone, even if it's
   like nothing in the sample.
2. Under one table, two titles have the same encoding exactly when they're the same title, so a search
   finds every lot with my title and no other.
3. Each step of an encoding uses the longest substring that matches, and a byte is escaped only if
   none does.
4. A table that I saved loads as the same table, and a malformed one is refused.
5. An encoding that ends in an escape, or has a code that the table lacks, is refused. No bytes crash
   the decoder.
6. Training on any sample gives a usable table of at most 255 substrings.

## Other rules
- The same sample and number of rounds always give the same table. An empty sample, or no rounds,
  gives an empty table, which escapes every byte.
- The empty title is a title, and its encoding is empty.
- `decode` accepts well-formed bytes that `encode` wouldn't have written, such as an escape of a byte
  that has a symbol. Rule 2 is about what `encode` writes, so a catalogue takes only titles.
- A refused encoding adds nothing to the caller's buffer.
- Lots are numbered from 0 as they're added, and a search returns them in that order. They can't be
  changed or removed.
- A catalogue has no file format. To keep one, store its table and each lot's encoding. To load it,
  decode and add each again.
