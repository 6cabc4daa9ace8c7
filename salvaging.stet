part of regenerating

// Restores each stripe from the first `needed` of the libraries at which it's good. Reads their
// shares and ledgers, each by `source(library, offset, edit into)`, and writes the collection by
// `sink(bytes)`. Calls `report(library, stripe, flaw)` for each copy that it passes over.
//
// A stripe is checked before it's written, so what was written is right even if the call fails.
pub fn salvage<E>(
  manifest: Manifest,
  libraries: [Int],
  share: fn(Int, Int, edit [u8]) -> Int fails E,
  ledger: fn(Int, Int, edit [u8]) -> Int fails E,
  report: fn(Int, Int, Flaw) fails E,
  sink: fn([u8]) fails E,
) fails E | Problem {
  code = manifest.code
  check_libraries(code, libraries)

  manifest_check = manifests.check_of(manifest)
  data_blocks = code.data_blocks()
  var solver = Solver.new(code, libraries[..code.needed])
  var chosen = List<Int>(), collection = Stream.new()
  var blocks = Blocks.new(data_blocks + code.needed * code.helpers, stripe_width(manifest, 0))
  for stripe in 0..manifest.stripe_count() {
    blocks.narrow(width_of(manifest, stripe))
    chosen.clear()
    for library in libraries {
      // A copy that's passed over is overwritten by the next one.
      edit row = blocks.span(data_blocks + chosen.size * code.helpers, code.helpers)
      (_, flaw) = read_copy(
        code,
        Owner { manifest_check, library },
        stripe,
        edit row,
        (at, edit into) => share(library, at, edit into),
        (at, edit into) => ledger(library, at, edit into),
      )
      if flaw is some(why) { report(library, stripe, why) } else { chosen.push(library) }
      if chosen.size == code.needed { break }
    }

    if chosen.size < code.needed {
      fail Problem.too_few_copies(stripe: stripe, good: chosen.size, needed: code.needed)
    }

    // Only the latest solver is kept, since there could be a different one for every stripe.
    if chosen != solver.chosen { solver = Solver.new(code, chosen) }
    solver.solve(edit blocks)

    // This leaves out the last stripe's padding.
    collection.write(blocks.span(0, data_blocks).first_items(manifest.size - collection.size), sink)
  }

  if not matches_collection(manifest, collection) { fail Problem.wrong_manifest }
}
