# Reviews

## 2027-01-09, at fcb6404
**No bug found.**

### What I tried
- Every call, from another project and on real files, against a Python model written from README.md's format. About 7,500 random collections, with codes of up to 256 libraries, sizes and ranges at the edges of stripes, zeroed or repeating content, tied and extreme costs, and sources that give a few bytes at once. Shares and ledgers were flipped, cut, shifted, lengthened or swapped. The bytes, reports and failures all agreed, and no fetch read outside its stripes or went back.
- The offsets in the ticket's cases 1 to 4, bad lists, ranges that overflow, an older edition's share, and a manifest as the collection. I didn't repeat the case of 4.4 GB.
- The largest codes and blocks. The slowest call took 8.5 s, to write 5 GB of shares.
- The demo on an empty file, a link, a pipe, a folder and a missing file.
- Six slips planted in a copy. The tests caught each, but `stet prove` passed with all six: a ledger's seal ignored, a checksum of only a stripe's first byte, an unchecked stripe called damaged, an audit that passes any share of the right size, a salvage that never tries a spare library, and a fetch that also reads a whole share.

### Known gaps, for the owner to decide
README.md or NOTES.md allows each of these, but each could hurt a user. The code is (6, 3, 4) with blocks of 256, and unless said otherwise the collection is the ticket's 10,000 bytes.

1. **A fetch succeeds with wrong bytes if an unfinished ledger is kept.** Flip the low bit of byte 1,220 of share 0, and keep what the failed `make_ledger` wrote. Fetching (2,500, 4) from all six libraries gives 240, 242, 243, 244, where the first should be 241, and reports nothing. An audit says that the share doesn't match, but calls no stripe damaged. You settled that callers throw such a ledger away. But a caller that's killed never sees a failure: on 200 MB, I killed one that wrote straight to the ledger's file, and the fetch was just as wrong. `salvage` fails at its end, but a fetch has no such check. Should README.md require that a ledger only gets its name once it's whole?
2. **One dishonest library can change what a fetch gives.** It flips that same bit, and works out that stripe's part of its ledger again, by README.md's format. The fetch gives 240 and succeeds. Rule 6 leaves forgery out, but this needs no colliding hash, and `restore` and `salvage` both fail on the same files.
3. **A stored collection with no ledgers can't be fetched from,** though the ticket says that a fetch "has to work on collections that are already stored". With six healthy shares, (2,500, 4) fails with "stripe 1 needs 3 good copies, and has 0". This is the open question in NOTES.md.
4. **Rot that comes before a ledger is made costs the whole share.** With no ledgers, flip a bit in stripe 0 of share 0, stripe 1 of share 1, and so on to share 3. Those four can't make ledgers, so `salvage` fails at stripe 0, and a fetch fails even in stripe 4. `restore` needs one of the four, and refuses it. Yet every stripe is intact at five libraries or more.
5. **A fetch is refused for damage outside its range.** Flip a bit in byte 2,024 of share 0, and (2,500, 4) from 0, 1, 2 fails, though library 0 holds those four bytes unharmed. Listing a spare library avoids it.
