# Reviews

## 2027-01-09, at fcb6404
**No bug found.**

### What I tried
- Every call, from another project and on real files, against a Python model written from README.md's format. About 7,500 random collections, with codes of up to 256 libraries, sizes and ranges at the edges of stripes, zeroed or repeating content, tied and extreme costs, and sources that give a few bytes at once. Shares and ledgers were flipped, cut, shifted, lengthened or swapped. The bytes, reports and failures all agreed, and no fetch read outside its stripes or went back.
- The offsets in the ticket's cases 1 to 4, bad lists, ranges that overflow, an older edition's share, and a manifest as the collection. I didn't repeat the case of 4.4 GB.
- The largest codes and blocks. The slowest call took 8.5 s, to write 5 GB of shares.
- The demo on an empty file, a link, a pipe, a folder and a missing file.
- Six slips planted in a copy. The tests caught each, but `stet prove` passed with all six: a ledger's seal ignored, a checksum of only a stripe's first byte, an unchecked stripe called damaged, an audit that passes any share of the right size, a salvage that never tries a spare library, and a fetch that also reads a whole share.

### Known gaps, for the owner to decide
README.md or NOTES.md allows each of these, but each could hurt a user. The code is (6, 3, 4) with blocks of 256, and unless said otherwise the collection is the ticket's 10,000 bytes.

1. **A fetch succeeds with wrong bytes if an unfinished ledger is kept.** Flip the low bit of byte 1,220 of share 0, and keep what the failed `make_ledger` wrote. Fetching (2,500, 4) from all six libraries gives 240, 242, 243, 244, where the first should be 241, and reports nothing. An audit says that the share doesn't match, but calls no stripe damaged. You settled that callers throw such a ledger away. But a caller that's killed never sees a failure: on 200 MB, I killed one that wrote straight to the ledger's file, and the fetch was just as wrong. `salvage` fails at its end, but a fetch has no such check. Should README.md require that a ledger only gets its name once it's whole?
2. **One dishonest library can change what a fetch gives.** It flips that same bit, and works out that stripe's part of its ledger again, by README.md's format. The fetch gives 240 and succeeds. Rule 6 leaves forgery out, but this needs no colliding hash, and `restore` and `salvage` both fail on the same files.
3. **A stored collection with no ledgers can't be fetched from,** though the ticket says that a fetch "has to work on collections that are already stored". With six healthy shares, (2,500, 4) fails with "stripe 1 needs 3 good copies, and has 0". This is the open question in NOTES.md.
4. **Rot that comes before a ledger is made costs the whole share.** With no ledgers, flip a bit in stripe 0 of share 0, stripe 1 of share 1, and so on to share 3. Those four can't make ledgers, so `salvage` fails at stripe 0, and a fetch fails even in stripe 4. `restore` needs one of the four, and refuses it. Yet every stripe is intact at five libraries or more.
5. **A fetch is refused for damage outside its range.** Flip a bit in byte 2,024 of share 0, and (2,500, 4) from 0, 1, 2 fails, though library 0 holds those four bytes unharmed. Listing a spare library avoids it.

## 2027-01-09, at a35ecea
**No bug found.** This review looked where the one above didn't, and its five gaps still stand.

### What I tried
- Other builds. On 62 codes, a program that encodes, restores, rebuilds, salvages and fetches gave the same results in a development build, an ordinary one, a release and WebAssembly, and under valgrind, which has no AVX-512. It also encoded from a source that was itself a fetch, and encoded a share as a collection.
- Large sizes. The ticket's case 7, by test/fetch_memory.stet. An audit, a fetch, a salvage and a patch of real shares of 4.4 GB, with damage at 2 GiB, around 4 GiB and in the last byte. Fetches from the end of made-up collections of up to 2^56 bytes.
- Files that change while in use. I ran 1,500 restores, salvages and fetches while shares and ledgers were being cut, and overwritten with another edition's. Each success was exact, and each failed salvage or fetch had written a right start. Also 60 fetches at once, and a share that's a link to another library's.
- A saved manifest in 37 other forms, and cut at every byte: rewritten by jq or Node, with escapes, a byte-order mark, repeated fields, numbers that would wrap, or another manifest inside it. Each read back the same or was refused.
- README.md's steps for recovery, with several faults at once. The demo on odd file names, and timings of lopsided codes.

### More known gaps, for the owner to decide
None breaks a stated rule or gives a wrong byte. Unless said otherwise, the code is (6, 3, 4) with blocks of 256, and the collection is the ticket's 10,000 bytes.

6. **README.md's example of an audit and a patch can end happily with the share still damaged.** After its flipped bit, add `ledgers[4].clear()`. The audit says that the share doesn't match, but the list to patch is empty, so the program prints nothing and exits with 0. Flip bits in `shares[4][2]` and `ledgers[4][5]` in place of that, and it prints "Mended 12 bytes" and leaves stripe 0 damaged. If only the ledger has rotted, it returns without making a new one. The text below it says what else to do, but callers copy the example. Should it audit again after the patch?
7. **"Patch the damaged ones" can fail, and mend none.** Cut share 2 to 1,500 bytes, and flip a bit in byte 25 of its ledger. The audit calls stripes 1 to 4 damaged and none unchecked, as the ticket for audits says it should. Patching those four stops at stripe 1 with `unsound_ledger`, though 2, 3 and 4 can be patched without it.
8. **With `helpers` one less than `libraries`, a lost share and one flipped bit stop every repair.** With (5, 3, 4), lose library 4 and flip a bit in byte 5 of share 0. Library 0 can't make a sliver, and has too few helpers for a patch. `salvage` still gives the collection, but that's the whole download that the package is meant to avoid. With (6, 3, 4), it takes a lost share and the same stripe damaged at two others. README.md doesn't advise leaving a helper to spare.
9. **"Plan again without it" can run out of helpers, though every stripe can be patched.** Damage stripes 0 and 1 at library 5, stripe 0 at library 0, and stripe 1 at library 1. No four helpers can patch the list 0, 1, but a patch for each stripe mends the share. README.md doesn't say to split the list.
10. **Large codes have two slowdowns beyond README.md's figures.** With every other stripe missing at one library, a salvage of (256, 2, 255) with default blocks fell from 3.1 GB/s to 0.33, where README.md's worst case is a third. And the last stripe's blocks needn't be a multiple of 256, even by default: with (256, 128, 200) and 8.9 MB, fetching 1,000 bytes from the last libraries took 0.02 s at the start, and 0.8 s at the end.
