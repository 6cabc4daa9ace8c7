part of regenerating

// Reads a library's share by `source(offset, edit into)`, and writes its ledger by `sink(bytes)`.
//
// It reads the share twice, each time in order from offset 0, and writes nothing for one that's
// short or damaged. The source has to give the same bytes both times. If it doesn't, the call fails
// before the ledger's last part, but the earlier parts may vouch for the changed bytes.
pub fn make_ledger<E>(
  manifest: Manifest,
  library: Int,
  source: fn(Int, edit [u8]) -> Int fails E,
  sink: fn([u8]) fails E,
) fails E | Problem {
  // Wherever it stops, it has written nothing unless the whole share has matched the manifest.
  claim before PlainStream.write(_, _, _) { has_matched(manifest, library) } except [source, sink]

  // The last part is only written if the reading that the parts came from is whole, and matches.
  claim before PlainStream.write(written, part, _) {
    written.bytes.size + part.size < ledgers.part_size * manifest.stripe_count()
      or (last Stream.fill(read) returned _
        and read.size == manifest.share_size()
        and lists_share(manifest, library, read.bytes))
  } except [source, sink]

  check_library(manifest.code, library)

  owner = Owner.new(manifest, library)
  count = manifest.code.helpers
  var share = Stream.new(), ledger = PlainStream.new()
  var blocks = Blocks.new(count, width_of_stripe(manifest, 0))
  read_and_check_share(manifest, library, edit blocks.span(0, count), source)
  for stripe in 0..manifest.stripe_count() {
    invariant share.size == count * matrices_before(manifest, stripe)

    // Each stripe so far has its part. Unless it's told so, an importer's proof searches for long.
    invariant ledger.bytes.size == ledgers.part_size * stripe and has_matched(manifest, library)

    blocks.narrow(width_of_stripe(manifest, stripe))
    edit row = blocks.span(0, count)
    if share.fill(edit row, source) < row.size { fail Problem.short_share(library) }
    proof stripes_tile(manifest, stripe)
    prove share.size == count * matrices_before(manifest, stripe + 1)

    // The share may have changed since its first reading, and mustn't then get a whole ledger.
    if stripe == manifest.stripe_count() - 1 { check_share(manifest, library, share) }
    ledger.write(owner.part(stripe, Fingerprint.of(row)), sink)
  }
}

// The whole of the library's share has been read, and has matched the manifest.
spec fn has_matched(manifest: Manifest, library: Int) -> Bool {
  any matches_share(used, checked, read) returned true {
    used == manifest and checked == library and read.size == manifest.share_size()
  }
}

// Reads a whole share, and fails if it's short or damaged. The buffer holds one stripe.
fn read_and_check_share<E>(
  manifest: Manifest,
  library: Int,
  edit buffer: [u8],
  source: fn(Int, edit [u8]) -> Int fails E,
) fails E | Problem {
  claim if succeeds { has_matched(manifest, library) }

  count = manifest.code.helpers
  var share = Stream.new()
  for stripe in 0..manifest.stripe_count() {
    invariant share.size == count * matrices_before(manifest, stripe)

    proof stripes_tile(manifest, stripe)
    edit into = buffer[..count * width_of_stripe(manifest, stripe)]
    if share.fill(edit into, source) < into.size { fail Problem.short_share(library) }
  }

  check_share(manifest, library, share)
}

// Reads a library's share and its ledger, each by `source(offset, edit into)`, and calls
// `report(stripe, flaw)` for each stripe that isn't good, in order. Returns whether the whole share
// matches the manifest, which doesn't depend on the ledger.
pub fn audit<E>(
  manifest: Manifest,
  library: Int,
  share: fn(Int, edit [u8]) -> Int fails E,
  ledger: fn(Int, edit [u8]) -> Int fails E,
  report: fn(Int, Flaw) fails E,
) -> Bool fails E | Problem {
  check_library(manifest.code, library)

  owner = Owner.new(manifest, library)
  count = manifest.code.helpers
  var found = Stream.new(), blocks = Blocks.new(count, width_of_stripe(manifest, 0))
  for stripe in 0..manifest.stripe_count() {
    blocks.narrow(width_of_stripe(manifest, stripe))
    edit row = blocks.span(0, count)
    (filled, flaw) = read_copy(manifest.code, owner, stripe, edit row, share, ledger)
    found.record(row[..filled])
    if flaw is some(why) { report(stripe, why) }
  }

  found.size == manifest.share_size() and matches_share(manifest, library, found)
}
