# regenerating
This package spreads a collection over the libraries of a preservation consortium, so that it survives when some of them lose their disks. With ordinary parity, a library has to download the whole collection to rebuild its part. With this package, it downloads only as many bytes as it lost. It's the minimum-bandwidth product-matrix code of Rashmi, Shah and Kumar.

You choose a *code* of three numbers, with `1 <= needed <= helpers < libraries <= 256`. Each library gets a *share*, and any `needed` shares restore the collection. Any `helpers` libraries can rebuild another's share, each by sending a *sliver* that it makes from its own. Cheap repair costs some storage:

| libraries, needed, helpers | A share, and a repair's download | Ordinary parity's share | Its repair's download |
|-|-|-|-|
| 6, 3, 4 | 44% of the collection | 33% | 100% |
| 10, 6, 8 | 24% | 17% | 100% |
| 20, 10, 15 | 14% | 10% | 100% |

Leave a helper to spare, by making `helpers` at most `libraries - 2`. Otherwise every repair needs all the other libraries to be healthy.

## Encoding, repairing and restoring
Add the package with `stet add PATH_TO_THIS_FOLDER consortium/regenerating`. It does no reading or writing itself, so you give each call a *source* that reads and a *sink* that appends. This program encodes a collection, repairs a lost share, and then restores the collection and prints it:

```stet
import consortium/regenerating { Code }

fn read_at(bytes: [u8], at: Int, edit into: [u8]) -> Int {
  if at >= bytes.size { return 0 }
  count = min(into.size, bytes.size - at)
  into[..count].copy_from(bytes[at..at + count])
  count
}

fn main() {
  collection = "Lots of copies keep stuff safe, but they needn't be whole copies."
  var shares = List.filled(5, List<u8>())
  manifest = regenerating.encode(
    Code.new(libraries: 5, needed: 2, helpers: 3),
    (at, edit into) => read_at(collection, at, edit into),
    (library, bytes) => shares[library].extend(bytes),
  )

  // Each library makes its ledger at once, while its share is still healthy.
  var ledgers = List.filled(5, List<u8>())
  for library, share in shares {
    regenerating.make_ledger(
      manifest,
      library,
      (at, edit into) => read_at(share, at, edit into),
      bytes => ledgers[library].extend(bytes),
    )
  }

  // Library 4 loses its share. The three cheapest of the others each make a sliver.
  shares[4].clear()
  repair = regenerating.plan_repair(manifest, lost: 4, costs: [30, 90, 10, 20, none])
  var slivers = List.filled(5, List<u8>())
  for helper in repair.helpers {
    regenerating.make_sliver(
      manifest,
      helper,
      repair.lost,
      (at, edit into) => read_at(shares[helper], at, edit into),
      bytes => slivers[helper].extend(bytes),
    )
  }

  regenerating.rebuild(
    repair,
    (helper, at, edit into) => read_at(slivers[helper], at, edit into),
    bytes => shares[4].extend(bytes),
  )

  // Any two shares give the collection back.
  var restored = List<u8>()
  regenerating.restore(
    manifest,
    [4, 1],
    (library, at, edit into) => read_at(shares[library], at, edit into),
    bytes => restored.extend(bytes),
  )

  Console.print(restored.utf8_lossy())
}
```

- **Keep the manifest with every share.** It has the code, the collection's size and the checksums, and `json.encode` saves it.
- **Make ledgers right after encoding.** The calls work through a collection a *stripe* at a time, and a library's *ledger* has 20 bytes for each stripe, by which that stripe can be checked alone. A share that rots before it has a ledger can't be used at all, even for its healthy stripes.
- **If one of these calls fails, throw away what it wrote.** Damage is only found after the last byte.

demo/main.stet encodes, repairs and restores with real files:

    stet build demo/main.stet -o tmp/demo && tmp/demo SPEC.md

## What's proved, and what's only tested
These are proved, for every code and every size of collection:
- **Encoding follows the format.** If `encode` succeeds, it has written each library's share of the bytes that it read, and the manifest has their size and checksums.
- **A restore is exact.** If `restore` succeeds on any `needed` shares of a collection, with a manifest of the same code and size, it has written that collection.
- **A rebuilt share is identical to the lost one.** If `make_sliver` succeeds on a helper's share, it has written the right sliver. If `rebuild` succeeds on such slivers, it has written the lost share, and the slivers add up to exactly that share's size.
- **The cheapest helpers are chosen.** `plan_repair` never chooses a dearer helper over an available cheaper one.
- **A result has to match the manifest.** `restore`, `make_sliver` and `rebuild` never succeed on a short share or sliver. They only succeed if each share that they read or rebuilt, and the collection that was restored, matches the manifest's checksums.
- **Salvages and fetches write no wrong byte,** even if they go on to fail, so long as the copies of stripes that they judged good are the ones that were stored.

These are only tested:
- A call gets to the end of good input, without refusing it or panicking.
- A good copy of a stripe is told from a bad one. Salvages, fetches and patches all rely on that.
- Memory doesn't grow with the collection.
- The example of mending, demo/mend.stet, ends with a healthy share and ledger, or fails.

The checksums are compared on every call. They catch accidents, but don't stop a forger. [The last section](#the-proofs-and-tests-in-detail) has the smaller guarantees, and says just where the proofs stop.

## Surviving bit rot
One flipped bit is enough for `restore` and `make_sliver` to refuse a whole share. With ledgers, it only costs that stripe. `audit` finds a library's damaged stripes, and `patch` mends them by downloading just their size. `salvage` restores a collection from shares that have rotted, by taking each stripe from libraries at which it's good.

[demo/mend.stet](demo/mend.stet) puts these together, and is the example to copy. To see it mend a flipped bit, run `stet run demo/mend.stet`.

## Fetching a range
`fetch` hands over one item without restoring the rest. Give it the libraries in order of preference, the offset of the item's first byte, counting from 0, and its length. At the end of the `main` above, these lines print "keep stuff safe":

```stet
  // Library 0 is only asked for a stripe that isn't good at 4 or 1.
  var item = List<u8>()
  regenerating.fetch(
    manifest,
    [4, 1, 0],
    offset: 15,
    length: 15,
    (library, at, edit into) => read_at(shares[library], at, edit into),
    (library, at, edit into) => read_at(ledgers[library], at, edit into),
    (library, stripe, flaw) => Log.line("stripe {stripe} is {flaw} at library {library}"),
    bytes => item.extend(bytes),
  )

  Console.print(item.utf8_lossy())
```

## Speed and memory
Each call has one buffer, of about 1 MiB by default. The demo used under 15 MB on a file of 4.4 GB. A stripe is made of *blocks*, and if you give `Code.new` a `block_size` for them, choose a multiple of 256. Any other can be many times slower.

These are GB/s on one core of a Xeon with AVX-512, from bench/main.stet on 1 GiB in memory, with checksums. The first two columns count the collection's bytes, and the others count a share's.

| libraries, needed, helpers | Encode | Restore, from the last shares | Make a sliver | Rebuild |
|-|-|-|-|-|
| 6, 3, 4 | 2.3 | 3.0 | 5.5 | 3.8 |
| 10, 6, 8 | 2.2 | 2.4 | 5.4 | 3.0 |
| 20, 10, 15 | 1.2 | 1.5 | 5.0 | 2.0 |

Large codes can be much slower in two places:
- The last stripe's blocks needn't be a multiple of 256, even by default. With (256, 128, 200) and 8.9 MB, fetching 1,000 bytes from the last libraries took 0.02 s at the start, and 0.8 s at the end.
- A salvage or a fetch that keeps changing libraries has to solve its equations again each time. With every other stripe missing at one library, a salvage of (256, 2, 255) fell from 3.1 GB/s to 0.33.

## The other pages
- [docs/calls.md](docs/calls.md) has the finer points of each call, and says what to do when helpers run out. If an earlier version made your ledgers, read its section on ledgers.
- [docs/format.md](docs/format.md) gives the exact bytes of shares, slivers, manifests and ledgers.

## The proofs and tests in detail
The claims are at the top of each call, and src/format.stet defines a share and a sliver for them. The lemmas are in proofs/ and src/. Your own project's first `stet prove` goes over some of them again, which takes up to about 20 seconds. `stet prove deps` proves them all.

**Sources and sinks.** In the proofs, "read" and "written" mean the package's own record of each stream. It's only tested that this is just what your source gave and your sink got, for the right library and offset. It's also only tested that a stream ends only when its source returns 0, and that a failure of your source or sink stops the call. The count that a source returns is checked on every call.

**Shares and slivers.** The proofs of a restore and a rebuild don't rely on a checksum. It's proved that each sliver has the manifest's `sliver_size()` bytes, and that a collection is padded by less than one byte for each block of a stripe. The tests compare shares and slivers with a slow version that has no code in common with the package, for each of 256 libraries. They also compare the shares of five large codes with fingerprints from a separate program.

**Good input.** The calls are tested on every set of libraries in every code of up to 7, random codes of up to 12, and each library of a code of 256. Salvages, fetches and patches are tested on random codes and the largest ones, and salvages also on every set in every code of up to 6. Some indexes and sums keep their run-time guards.

**Bad input.** It's only tested that a damaged, stale or mislabeled share or sliver is noticed, with the right `Problem`, even if the collection's pages end with checksums of their own. With shares, ledgers and slivers that have rotted at random, audits, salvages, fetches and patches report, write and fail just as a comparison with the original bytes says they should. In those tests they never go back, and salvages, fetches and helpers read no stripe that they don't need. That a stripe with the right checksums has the right bytes is very likely, but can't be proved.

**Helpers.** It's proved that `plan_repair` chooses the right number of different, available libraries, and never the lost one. It lists them cheapest first, and a tie goes to the lower number. It refuses only a bad library number, a list of costs of the wrong length, or too few available helpers.

**Making a ledger.** It's proved that `make_ledger` writes nothing until a whole reading of the share has matched the manifest. It only writes a ledger's last part if its latest reading is whole, and matches too. It's only tested that the parts are made from that reading, that it reads in order and goes back just once, to the start, and that it names a share that's short or damaged in either reading. Ledgers match a plain version of the format, and the example in docs/format.md matches a separate program.

**Judging a stripe.** It's proved that the rule for a complete copy calls it good just when its part of the ledger is sound and has its checksums, and damaged only when that part is sound and has others. It's only tested that the right bytes go into those checksums and a part's seal, and that a call reads a copy and its part from the right offsets and applies that rule. Nothing that `audit` reports or returns is proved.

**Salvaging.** It's proved that `salvage` only succeeds once what it wrote has the manifest's size and checksums. If the copies that it judged good are the stored ones, it only ever writes the start of the collection. That it tries every listed library before it gives up is only tested.

**Fetching.** It's proved that `fetch` only succeeds once it has written the whole range. If the copies that it judged good are the stored ones, it only ever writes the start of that range. The only copies that it checks are the listed libraries' copies of the range's stripes, in order and none twice, and for an empty range it checks none. With a bad list or range, it checks none, writes nothing and never succeeds. It's only tested that it reads nothing else, and that a refusal names the right `Problem` and, for a range, the collection's size.

A fetch trusts the ledgers alone, since it can't end by checking the whole collection as a salvage does. So it can succeed with wrong bytes if a ledger is forged. That's also possible with an unfinished ledger, if an earlier version made it or its share changed while it was being made.

**Patching.** It's proved that a helper only sends a block after judging a listed stripe good, and that `patch` only writes bytes that have the checksums which it read from its ledger for a listed stripe. If they succeed, each sliver has one block for each listed stripe, and the slivers add up to the bytes written, which is the size of those stripes. It's only tested that the arithmetic gives the stripe that the ledger expects, and that the stripe is written at the right offset.

**The example of mending.** Nothing about it is proved. In tests with random rot, `mend` and `mend_all` end with the shares and ledgers as first made, or fail. `mend` patches every stripe that it can, and downloads nothing more if that's enough. `mend_all` succeeds whenever each stripe has `needed` good copies.

**Saved manifests.** It's proved that a manifest that's saved as JSON reads back as it was, and that one is only read if its check is the one that its values would be saved with. That check doesn't stop a forger. It's only tested that it's worked out as the format says, and covers every value. In the tests, a manifest with a part that's missing or changed is refused, and one with any bit flipped is refused or reads back the same.

**Memory.** It's proved that no call's buffer of blocks is larger than 1 GiB. `Code.new` accepts every default block size, and otherwise exactly the numbers and block sizes that are within the limits above and in docs/calls.md. It's only tested that each call holds one stripe at a time, allocates as much for 500 stripes as for 2, and stays under 32 MiB on a collection of 4.4 GB. A salvage or a fetch also replaces its equations whenever its libraries change, and a salvage is within that limit when they change at every stripe.

**The arithmetic.** It's proved that bytes follow the laws of a field, that the fast loop gives the same sums as plain arithmetic, and that the equations for a restore or a repair can always be solved. Solving them never panics, and the arithmetic on a stripe never panics or allocates. The claims use the package's own multiplication, and it's only tested that its modulus is 0x11d.
