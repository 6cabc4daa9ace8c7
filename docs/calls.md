# The calls in detail
This page has the finer points of each call. Start with [README.md](../README.md), which also says what's proved and what's only tested.

## Codes
`Code.new` takes `libraries`, `needed` and `helpers`, and chooses a block size unless you give it a `block_size`. A block is from 1 byte to 16 MiB. Its size is part of [the format](format.md), and is kept in the manifest.

A spare helper matters. With (5, 3, 4), every repair needs all the other libraries, so one lost share and one flipped bit elsewhere can only be mended by downloading the whole collection. Each spare helper lets a repair do without one more library.

## Sources, sinks and failures
A source puts some of a stream's next bytes in `into` and returns how many, or 0 at the end. A sink appends. A call's failure is either your source's or sink's own, or a `Problem`, which names a damaged share's library.

| Call | How it reads | What it wrote, if it fails |
|-|-|-|
| `encode`, `restore`, `make_sliver`, `rebuild` | It reads each stream once and in order, so files, pipes and sockets all work. | Throw it away. Damage is found by checksum, after the last byte. |
| `make_ledger` | It reads the share twice, each time in order from offset 0. | Throw it away. |
| `audit`, `salvage`, `fetch`, `make_patch_sliver`, `patch` | It may skip forward in a share or a ledger, even past its end, but never goes back. It reads slivers in order, with no skips. | What `salvage`, `fetch` and `patch` wrote is right, since they check each stripe first. |

The sources of the last row have to heed the offset, and return 0 past the end. They should return 0 for a bad sector too, which loses only that stripe, where a failure would stop the call.

## The manifest
The manifest has the code, the collection's size and the checksums. `json.encode` saves it with a check of its own, and `json.decode<Manifest>` fails with a `json.Error` if a value has changed or gone missing. That says nothing about the shares, so use another library's copy. The calls trust a `Manifest` in memory, so one whose fields you store or set yourself isn't checked.

## Repairs
`plan_repair` takes a cost for each library, which is `none` if it's unavailable. If a helper drops out, plan again with `none` as its cost. The other slivers are still good.

If too few helpers are left, but `needed` shares are, restore the collection and encode it again with the manifest's code. If shares have rotted too, see [When helpers run out](#when-helpers-run-out).

## Ledgers and audits
A ledger is made from a healthy share and the manifest, so a collection that's already stored can get ledgers too. Stripes count from 0, up to the manifest's `stripe_count()`, and a library's copy of one is:
- *damaged*, if some of its bytes are missing, or its part of the ledger is sound and shows a change
- otherwise *unchecked*, if that part is damaged, missing, or was made for another library, stripe or manifest
- otherwise *good*.

`audit` reports each of a library's stripes that isn't good, and returns whether its whole share matches the manifest.

`make_ledger` writes nothing for a short or damaged share. It reads the share once to check it, and again to write the ledger. So wherever it's stopped, nothing that it wrote vouches for damage that the share had when it began, and the stripes that it didn't reach are just unchecked.

Its source has to give the same bytes twice. A file that nothing is writing to will do, but a pipe won't, and fails with `short_share`. If the share changes during the call, the call never succeeds with a wrong ledger, or writes the last part of one. But the earlier parts may vouch for the changed bytes, and a salvage or a fetch would believe them. So only keep a ledger once its making has succeeded. With files, `io.save_with` does that for you, even in a power cut.

An unfinished ledger from an earlier version may vouch for damage, whether or not its share changed. Run the example's `mend` once at each library that might have one, or delete any ledger that's shorter than 20 bytes for each stripe.

## Salvaging
`salvage` restores a collection from shares that have rotted. It takes the manifest, the libraries in order of preference, a source for their shares and one for their ledgers, `report(library, stripe, flaw)` and a sink.

Each stripe comes from the first `needed` libraries at which it's good, and each copy that's passed over is reported. Once it has enough good copies of a stripe, it reads neither share nor ledger of later libraries for that stripe. At a stripe with too few, it tries every listed library, so all the bad copies are reported. It then fails with `too_few_copies`, having written all before that stripe.

## Fetching
`fetch` takes each stripe as `salvage` does. If it fails with `too_few_copies`, what it wrote by then is the right start of the range.

It needs the libraries' ledgers, since the manifest can only check a whole share. If a stored collection has none, run `make_ledger` once at each library. Until then its copies are unchecked, and aren't used.

It reads only the stripes that hold some of the range, and their parts of the ledgers. With (6, 3, 4) and the default blocks, 2 MB from the middle of 1 GB took 3.6 MB of reading.

It refuses a bad request before it reads or writes. A list of libraries is refused as by `restore`. A negative offset or length, or a range that ends past the collection's end, fails with `no_such_range`, which has the collection's size. A length of 0 reads and writes nothing, at any offset from 0 to that size.

## Patching
A patch is a repair of only some stripes. Each helper runs `make_patch_sliver`, and the damaged library runs `patch`. Both sides need the same list of stripes, in rising order.

A patch names the stripe at which it stops. A helper fails with `damaged_stripe` if its share is at fault, and `unsound_ledger` if its ledger is. `patch` fails with `unsound_ledger`, `wrong_patch_sliver` or `short_patch_sliver`.

So give each stripe a patch of its own, as the example does, or split a list that has failed. If a helper refuses a stripe, plan that stripe again without it, and keep the other slivers. Go on asking it for other stripes, or you can run out of helpers.

A stripe can only be patched if its own part of the ledger is sound, since nothing else could confirm it. That rules out an unchecked stripe, and also some damaged ones, because a stripe with missing bytes is damaged whatever its ledger says. `patch` looks at the ledger before it reads the stripe's slivers, so if both are at fault, it names the ledger. The example first tries it with empty slivers, and downloads nothing for a stripe that can't be confirmed.

## The example of mending
In [demo/mend.stet](../demo/mend.stet), `mend` ends with a library's share and ledger as they were first made, or fails. It audits the library, and again after each of these steps:
1. If the share doesn't match, patch the damaged stripes, one at a time, each from the cheapest helpers at which it's good. Pass over any that can't be patched, and go on with the others.
2. If it still doesn't match, rebuild the whole share.
3. If it matches, but some stripe isn't good, make the ledger again. That downloads nothing.

It keeps every library's files in memory, and its comments say where yours would differ.

### When helpers run out
`mend` fails with `too_few_helpers` if patches can't mend a share, and too few of the others are healthy to rebuild it. The example's `mend_all` then takes these steps, which mend every library so long as each stripe is good at `needed` of them:
1. Run `mend` at every library. While any of them succeeds, try the rest again, since they may now have the helpers that they lacked.
2. If some are still stuck, `salvage` the collection. List the healthy libraries first, and then the stuck ones, whose good stripes still count. This downloads the whole collection.
3. `encode` it again with the manifest's `code`. That gives the same shares as before, so keep the stored manifest.
4. Give each stuck library its share, and run `mend` there again, to check it against the manifest and make its ledger if need be.

## Memory
Each call has one buffer, of at most `helpers * (2 * needed + 1)` blocks. By default that's about 1 MiB, and up to 25 MB for the largest codes. `Code.new` refuses a block size for which that many blocks are more than 1 GiB, and says the largest that the code allows. A saved code or manifest that's over the limit is refused too. `encode` asks for its whole buffer even if the collection is tiny.

## Speed
Every default block size is a multiple of 256, and any other can be many times slower. With (10, 6, 8), encoding ran at 0.55 GB/s with blocks of 1,000, and 3.2 with 1,024.

Auditing runs at about three quarters of a sliver's speed, and making a ledger, which reads the share twice, at half of that. Salvaging is about as fast as restoring, and fetching a long range is a little faster.

Both solve their equations again whenever a stripe comes from other libraries than the one before. If that happens at every stripe, the codes in README.md's table lose little. But a salvage of (256, 128, 200) ran at half its speed, (6, 3, 4) with blocks of 256 at a third, and (256, 2, 255) at about a tenth.
