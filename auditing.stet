part of regenerating

// Reads a library's share by `source(offset, edit into)`, and writes its ledger by `sink(bytes)`.
//
// Damage is only found at the end, so throw away what was written if the call fails. It would vouch
// for the damaged stripes.
pub fn make_ledger<E>(
  manifest: Manifest,
  library: Int,
  source: fn(Int, edit [u8]) -> Int fails E,
  sink: fn([u8]) fails E,
) fails E | Problem {
  check_library(manifest.code, library)

  owner = Owner.new(manifest, library)
  count = manifest.code.helpers
  var share = Stream.new(), ledger = PlainStream.new()
  var blocks = Blocks.new(count, stripe_width(manifest, 0))
  for stripe in 0..manifest.stripe_count() {
    blocks.narrow(width_of(manifest, stripe))
    edit row = blocks.span(0, count)
    if share.fill(edit row, source) < row.size { fail Problem.short_share(library) }

    // This comes before the last part, so that a damaged share never gets a whole ledger.
    if stripe == manifest.stripe_count() - 1 { check_share(manifest, library, share) }
    ledger.write(owner.part(stripe, Fingerprint.of(row)), sink)
  }
}
