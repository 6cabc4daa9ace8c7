# regenerating
A package that spreads a collection over a consortium's libraries, and replaces a lost share by downloading only one share's worth of bytes. It's the minimum-bandwidth product-matrix code of Rashmi, Shah and Kumar.

A code has three numbers, with `1 <= needed <= helpers < libraries <= 256`. Each library gets a share, any `needed` shares restore the collection, and any `helpers` libraries rebuild another's share, each by sending a *sliver* of its own. Cheap repair costs some storage:

| libraries, needed, helpers | A share, and a repair's download | Ordinary parity's share | Its repair's download |
|-|-|-|-|
| 6, 3, 4 | 44% of the collection | 33% | 100% |
| 10, 6, 8 | 24% | 17% | 100% |
| 20, 10, 15 | 14% | 10% | 100% |

**Leave a helper to spare,** by making `helpers` at most `libraries - 2`. With (5, 3, 4), every repair needs all the other libraries, so one lost share and one flipped bit elsewhere can only be mended by downloading the whole collection. Each spare helper lets a repair do without one more library.

## Using it
Add it with `stet add PATH_TO_THIS_FOLDER consortium/regenerating`.

```stet
import consortium/regenerating { Code }

fn read_at(bytes: [u8], at: Int, edit into: [u8]) -> Int {
  if at >= bytes.size { return 0 }
  count = min(into.size, bytes.size - at)
  into[..count].copy_from(bytes[at..at + count])
  count
}

fn main() {
  collection = "Lots of copies keep stuff safe, but they needn't be whole copies."
  var shares = List.filled(5, List<u8>())
  manifest = regenerating.encode(
    Code.new(libraries: 5, needed: 2, helpers: 3),
    (at, edit into) => read_at(collection, at, edit into),
    (library, bytes) => shares[library].extend(bytes),
  )

  // Library 4 loses its share. The three cheapest of the others each make a sliver.
  shares[4].clear()
  repair = regenerating.plan_repair(manifest, lost: 4, costs: [30, 90, 10, 20, none])
  var slivers = List.filled(5, List<u8>())
  for helper in repair.helpers {
    regenerating.make_sliver(
      manifest,
      helper,
      repair.lost,
      (at, edit into) => read_at(shares[helper], at, edit into),
      bytes => slivers[helper].extend(bytes),
    )
  }

  regenerating.rebuild(
    repair,
    (helper, at, edit into) => read_at(slivers[helper], at, edit into),
    bytes => shares[4].extend(bytes),
  )

  var restored = List<u8>()
  regenerating.restore(
    manifest,
    [4, 1],
    (library, at, edit into) => read_at(shares[library], at, edit into),
    bytes => restored.extend(bytes),
  )

  Console.print(restored.utf8_lossy())
}
```

- **You do the reading and writing.** A source puts some of a stream's next bytes in `into` and returns how many, or 0 at the end. A sink appends. The calls above read each stream once and in order, so files, pipes and sockets all work.
- **Keep the manifest with every share.** It has the code, the collection's size and the checksums. `json.encode` saves it with a check of its own, and `json.decode<Manifest>` fails with a `json.Error` if a value has changed or gone missing. That says nothing about the shares, so use another library's copy. The calls trust a `Manifest` in memory, so one whose fields you store or set yourself isn't checked.
- **If one of these calls fails, throw away what it wrote.** Damage is found by checksum, after the last byte. A failure is your source's or sink's own, or a `Problem`, which names a damaged share's library.
- **If a helper drops out,** plan again with `none` as its cost. The other slivers are still good. If too few helpers are left, but `needed` shares are, restore the collection and encode it again with the manifest's code. If shares have rotted too, see [When helpers run out](#when-helpers-run-out).

demo/main.stet does all this with files:

    stet build demo/main.stet -o tmp/demo && tmp/demo SPEC.md

## Surviving bit rot
One flipped bit is enough for `restore` and `make_sliver` to refuse a whole share. So each library should also keep a *ledger*, of 20 bytes for each stripe, by which every stripe can be checked alone. It's made from a healthy share and the manifest, so a collection that's already stored can get ledgers too. Stripes count from 0, up to the manifest's `stripe_count()`, and a library's copy of one is:
- *damaged*, if some of its bytes are missing, or its part of the ledger is sound and shows a change
- otherwise *unchecked*, if that part is damaged, missing, or was made for another library, stripe or manifest
- otherwise *good*.

[demo/mend.stet](demo/mend.stet) is the example to copy. Its `mend` ends with a library's share and ledger as they were first made, or fails. It audits the library, and again after each of these steps:
1. If the share doesn't match, patch the damaged stripes, one at a time, each from the cheapest helpers at which it's good. Pass over any that can't be patched, and go on with the others.
2. If it still doesn't match, rebuild the whole share.
3. If it matches, but some stripe isn't good, make the ledger again. That downloads nothing.

To see it mend a flipped bit, run `stet run demo/mend.stet`. It keeps every library's files in memory, and its comments say where yours would differ.

- **`make_ledger` writes nothing for a short or damaged share.** It reads the share once to check it, and again to write the ledger. So wherever it's stopped, nothing that it wrote vouches for damage that the share had when it began, and the stripes that it didn't reach are just unchecked.
- **Its source has to give the same bytes twice,** each time in order from offset 0. A file that nothing is writing to will do, but a pipe won't, and fails with `short_share`. If the share changes during the call, the call never succeeds with a wrong ledger, or writes the last part of one. That's the limit: the earlier parts may vouch for the changed bytes, and a salvage or a fetch would believe them. So only keep a ledger once its making has succeeded. With files, `io.save_with` does that for you, even in a power cut.
- **An unfinished ledger from an earlier version may vouch for damage,** whether or not its share changed. Run `mend` once at each library that might have one, or delete any ledger that's shorter than 20 bytes for each stripe.
- **`salvage` restores a collection from shares that have rotted.** It takes the manifest, the libraries in order of preference, a source for their shares and one for their ledgers, `report(library, stripe, flaw)` and a sink. Each stripe comes from the first `needed` libraries at which it's good, and each copy that's passed over is reported. At a stripe with too few, it fails with `too_few_copies`, having written all before it.
- **What `salvage` and `patch` wrote is right even if they fail,** since they check each stripe first.
- **Their sources have to heed the offset.** `audit`, `salvage`, `fetch` and both sides of a patch may skip forward in a share or a ledger, even past its end, but never go back. Return 0 past the end. Return 0 for a bad sector too, which loses only that stripe, where a failure would stop the call. Slivers are read in order, with no skips.
- **A patch names the stripe at which it stops.** A helper fails with `damaged_stripe` if its share is at fault, and `unsound_ledger` if its ledger is. `patch` fails with `unsound_ledger`, `wrong_patch_sliver` or `short_patch_sliver`. Both sides need the same list of stripes, in rising order.
- **So give each stripe a patch of its own,** as the example does, or split a list that has failed. If a helper refuses a stripe, plan that stripe again without it, and keep the other slivers. Go on asking it for other stripes, or you can run out of helpers.
- **A stripe can only be patched if its own part of the ledger is sound,** since nothing else could confirm it. That rules out an unchecked stripe, and also some damaged ones, because a stripe with missing bytes is damaged whatever its ledger says. `patch` finds that out before it reads the stripe's slivers, so the example only downloads each as it's asked for.

### When helpers run out
`mend` fails with `too_few_helpers` if patches can't mend a share, and too few of the others are healthy to rebuild it. The example's `mend_all` then takes these steps, which mend every library so long as each stripe is good at `needed` of them:
1. Run `mend` at every library. While any of them succeeds, try the rest again, since they may now have the helpers that they lacked.
2. If some are still stuck, `salvage` the collection. List the healthy libraries first, and then the stuck ones, whose good stripes still count. This downloads the whole collection.
3. `encode` it again with the manifest's `code`. That gives the same shares as before, so keep the stored manifest.
4. Give each stuck library its share, and run `mend` there again, to check it against the manifest and make its ledger if need be.

## Fetching a range
`fetch` hands over one item without restoring the rest. Give it the libraries in order of preference, the offset of the item's first byte, counting from 0, and its length:

```stet
import consortium/regenerating { Code }

fn read_at(bytes: [u8], at: Int, edit into: [u8]) -> Int {
  if at >= bytes.size { return 0 }
  count = min(into.size, bytes.size - at)
  into[..count].copy_from(bytes[at..at + count])
  count
}

fn main() {
  collection = "Lots of copies keep stuff safe, but they needn't be whole copies."
  var shares = List.filled(5, List<u8>()), ledgers = List.filled(5, List<u8>())
  manifest = regenerating.encode(
    Code.new(libraries: 5, needed: 2, helpers: 3, block_size: 4),
    (at, edit into) => read_at(collection, at, edit into),
    (library, bytes) => shares[library].extend(bytes),
  )

  for library, share in shares {
    var ledger = List<u8>()
    regenerating.make_ledger(
      manifest,
      library,
      (at, edit into) => read_at(share, at, edit into),
      bytes => ledger.extend(bytes),
    )
    ledgers[library] = ledger
  }

  // Library 0 is only asked for a stripe that isn't good at 4 or 1.
  var item = List<u8>()
  regenerating.fetch(
    manifest,
    [4, 1, 0],
    offset: 15,
    length: 15,
    (library, at, edit into) => read_at(shares[library], at, edit into),
    (library, at, edit into) => read_at(ledgers[library], at, edit into),
    (library, stripe, flaw) => Log.line("stripe {stripe} is {flaw} at library {library}"),
    bytes => item.extend(bytes),
  )

  Console.print(item.utf8_lossy())
}
```

- **It needs the libraries' ledgers,** since the manifest can only check a whole share. If a stored collection has none, run `make_ledger` once at each library. Until then its copies are unchecked, and aren't used.
- **It reads only the stripes that hold some of the range,** and their parts of the ledgers, so its sources have to heed the offset. With (6, 3, 4) and the default blocks, 2 MB from the middle of 1 GB took 3.6 MB of reading.
- **It takes each stripe as `salvage` does,** from the first `needed` libraries at which it's good, and reports each copy that it passes over. At a stripe with too few, it fails with `too_few_copies`. What it wrote by then is the right start of the range.
- **It refuses before it reads or writes.** A list of libraries is refused as by `restore`. A negative offset or length, or a range that ends past the collection's end, fails with `no_such_range`, which has the collection's size. A length of 0 reads and writes nothing, at any offset from 0 to that size.

## Speed and memory
Each call has one buffer, of at most `helpers * (2 * needed + 1)` blocks. By default that's about 1 MiB, and up to 25 MB for the largest codes. `Code.new` takes another `block_size`, of up to 16 MiB. It refuses one for which that many blocks are more than 1 GiB, and says the largest that the code allows. A saved code or manifest that's over the limit is refused too. `encode` asks for its whole buffer even if the collection is tiny. The demo used under 15 MB on a file of 4.4 GB.

**Choose a block size that's a multiple of 256,** as every default is. Any other can be many times slower: with (10, 6, 8), encoding ran at 0.55 GB/s with blocks of 1,000, and 3.2 with 1,024.

These are GB/s on one core of a Xeon with AVX-512, from bench/main.stet on 1 GiB in memory, with checksums. The first two columns count the collection's bytes, and the others count a share's.

| libraries, needed, helpers | Encode | Restore, from the last shares | Make a sliver | Rebuild |
|-|-|-|-|-|
| 6, 3, 4 | 2.3 | 3.0 | 5.5 | 3.8 |
| 10, 6, 8 | 2.2 | 2.4 | 5.4 | 3.0 |
| 20, 10, 15 | 1.2 | 1.5 | 5.0 | 2.0 |

Auditing runs at about three quarters of a sliver's speed, and making a ledger, which reads the share twice, at half of that. Salvaging is about as fast as restoring, and fetching a long range is a little faster. Both solve their equations again whenever a stripe comes from other libraries than the one before. If that happens at every stripe, the codes above lose little, but a salvage of (256, 128, 200) ran at half its speed, and (6, 3, 4) with blocks of 256 at a third.

## The format
[docs/format.md](docs/format.md) gives the exact bytes of shares, slivers, manifests and ledgers.

## What's proved, and what's tested
Proved, for every code and every size of collection:
- **Encoding.** If `encode` succeeds, it has written each library's share of the bytes that it read, in the format of docs/format.md. The manifest has their size and checksums.
- **Exact restore.** If `restore` succeeds on any `needed` shares of a collection, with a manifest of the same code and size, what it has written is that collection.
- **Identical rebuild.** If `make_sliver` succeeds on a helper's share, it has written the format's sliver. If `rebuild` succeeds on its helpers' slivers, it has written the lost share. Neither this nor exact restore relies on a checksum.
- **Exact payload.** Each sliver has the manifest's `sliver_size()` bytes, and the ones that `rebuild` reads add up to the size of the lost share. A collection is padded by less than one byte for each block of a stripe.
- **Helpers.** `plan_repair` never chooses a dearer helper over an available cheaper one. It lists them cheapest first, and a tie goes to the lower number. It chooses the right number of different, available libraries, and never the lost one. It refuses only a bad library number, a list of costs of the wrong length, or too few available helpers.
- **Damage.** `restore`, `make_sliver` and `rebuild` never succeed on a short share or sliver. They only succeed if each share that they read or rebuilt, and the collection that was restored, matches the manifest's checksums.
- **Ledgers.** `make_ledger` writes nothing until a whole reading of the share has matched the manifest. It only writes a ledger's last part if its latest reading is whole, and matches too. That the parts are made from that reading is only tested. The rule for judging a complete copy of a stripe calls it good just when its part of the ledger is sound and has its checksums, and damaged only when that part is sound and has others.
- **Salvage.** If the copies that it judged good are the ones that were stored, `salvage` only ever writes the start of the collection, even if it goes on to fail. It only succeeds once what it wrote has the manifest's size and checksums. That it tries every listed library before it gives up is only tested.
- **Exact fetch.** If the copies that it judged good are the ones that were stored, `fetch` only ever writes the start of the range, even if it goes on to fail. It only succeeds once it has written the whole range. With a bad list or range, it writes nothing and never succeeds.
- **What a fetch reads.** The only copies that it checks are the listed libraries' copies of the range's stripes, in order and none twice. With a bad list, or a bad or empty range, it checks none. That it reads nothing else is only tested.
- **Patches.** A helper only sends a block after judging a listed stripe good. `patch` only writes bytes that have the checksums which it read from its ledger for a listed stripe. If they succeed, each sliver has one block for each listed stripe, and the slivers add up to the bytes written, which is the size of those stripes.
- **Saved manifests.** A manifest that's saved as JSON reads back as it was. One is only read if its check is the one that its values would be saved with.
- **Buffers.** No call's buffer of blocks is larger than 1 GiB. `Code.new` accepts exactly the numbers and block sizes that are within the limits above, and every default block size.
- **The arithmetic.** Bytes follow the laws of a field, the fast loop gives the same sums as plain arithmetic, and the equations for a restore or a repair can always be solved. Solving them never panics, and the arithmetic on a stripe never panics or allocates.

The claims are at the top of each call, and src/format.stet defines a share and a sliver for them. The lemmas are in proofs/ and src/. Your own project's first `stet prove` goes over some of them again, which takes up to about 20 seconds. `stet prove deps` proves them all.

Where the proofs stop:
- **Telling a good copy from a bad one is only tested,** and salvages, fetches and patches all rely on it. The tests cover what goes into a stripe's checksums and a part's seal, that `make_ledger` writes the right parts, and that a call reads a copy and its part from the right offsets and judges it by the rule above. Nothing that `audit` reports or returns is proved.
- **A fetch trusts the ledgers alone.** `salvage` ends by checking the whole collection against the manifest, but `fetch` can't. So a fetch can succeed with wrong bytes if a ledger is forged, or is an unfinished one that an earlier version made, or whose share changed while it was being made.
- "Read" and "written" mean the package's own record of each stream. It's only tested that this is just what your source gave and your sink got, for the right library and offset, that a stream ends only when its source returns 0, and that a failure of your source or sink stops the call.
- The proofs don't say that a call gets to the end of good input without refusing it or panicking. That's only tested, on every set of libraries in every code of up to 7, random codes of up to 12, and each library of a code of 256. Salvages, fetches and patches are tested on random codes and the largest ones, and salvages also on every set in every code of up to 6.
- It's only tested that a patch's arithmetic gives the stripe that its ledger expects, and that the stripe is written at the right offset.
- That a stripe with the right checksums has the right bytes is very likely, but can't be proved.
- The claims use the package's own multiplication. That its modulus is 0x11d is only tested.

Also only tested:
- Shares and slivers match a slow version that has no code in common with the package, for each of 256 libraries. The shares of five large codes match fingerprints from a separate program.
- Memory doesn't grow with the collection. Each call holds one stripe at a time, allocates as much for 500 stripes as for 2, and stays under 32 MiB on a collection of 4.4 GB. A salvage or a fetch also replaces its equations whenever its libraries change, and a salvage is within that limit when they change at every stripe.
- Ledgers match a plain version of the format, and the example in docs/format.md matches a separate program.
- With shares, ledgers and slivers that have rotted at random, audits, salvages, fetches and patches report, write and fail just as a comparison with the original bytes says they should. They never go back, and salvages, fetches and helpers read no stripe that they don't need, so a later library is only asked for one that the first `needed` can't give.
- `make_ledger` reads in order, and goes back only once, to the start. It names a share that's short or damaged in either reading.
- Nothing about the example of mending is proved. With shares and ledgers that have rotted at random, `mend` and `mend_all` end with them as first made, or fail. `mend` patches every stripe that it can, and downloads nothing more if that's enough. `mend_all` succeeds whenever each stripe has `needed` good copies.
- A fetch that's refused names the right `Problem`, and for a range, the collection's size.
- A damaged, stale or mislabeled share or sliver is noticed, and the right `Problem` is reported, even if the collection's pages end with checksums of their own.
- A saved manifest's check is worked out as the format says, and covers every value. A manifest with a part that's missing or changed is refused, and one with any bit flipped is refused or reads back the same.

Checked on every call: the checksums, which catch accidents but don't stop a forger, and the count that a source returns. A saved manifest's own check is compared whenever it's read, and doesn't stop a forger either. Some indexes and sums keep their run-time guards.
