part of regenerating

// Restores each stripe from the first `needed` of the libraries at which it's good. Reads their
// shares and ledgers, each by `source(library, offset, edit into)`, and writes the collection by
// `sink(bytes)`. Calls `report(library, stripe, flaw)` for each copy that it passes over.
//
// A stripe is checked before it's written, so what was written is right even if the call fails.
pub fn salvage<E>(
  manifest: Manifest,
  libraries: [Int],
  share: fn(Int, Int, edit [u8]) -> Int fails E,
  ledger: fn(Int, Int, edit [u8]) -> Int fails E,
  report: fn(Int, Int, Flaw) fails E,
  sink: fn([u8]) fails E,
) fails E | Problem {
  // If each copy that a ledger vouched for is true to a collection, then all that it ever writes is
  // the start of that collection.
  claim before Stream.write(written, bytes, _) {
    every original: List<u8> {
      if original.size == manifest.size and are_good_copies_true(manifest.code, original) {
        written.bytes + bytes == original.first_items(written.size + bytes.size)
      }
    }
  } except [share, ledger, report, sink]

  // It only succeeds once it has written as many bytes as the collection had, and they match.
  claim if succeeds {
    any matches_collection(used, written) returned true {
      used == manifest and written.size == manifest.size
    }
  }

  code = manifest.code
  check_libraries(code, libraries)

  var recoverer = Recoverer.new(manifest, libraries, first_stripe: 0)
  var collection = Stream.new()
  for stripe in 0..manifest.stripe_count() {
    invariant collection.size == min(stripe * data_per_stripe(code), manifest.size)
    invariant every original: List<u8> {
      if original.size == manifest.size and are_good_copies_true(code, original) {
        collection.bytes == original[..collection.size]
      }
    }

    size = recoverer.recover(stripe, share, ledger, report)
    collection.write(recoverer.blocks.bytes[..size], sink)
  }

  proof stripes_cover(manifest, manifest.stripe_count())
  if not matches_collection(manifest, collection) { fail Problem.wrong_manifest }
}
