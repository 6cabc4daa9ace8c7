part of regenerating

// Writes `length` bytes of the collection, from `offset` on, by `sink(bytes)`. It reads only the
// stripes that hold some of them, and takes each as `salvage` does, from the first `needed` of the
// libraries at which it's good. It needs their ledgers, since the manifest can't check a part of a
// share. Reads shares and ledgers each by `source(library, offset, edit into)`, and calls
// `report(library, stripe, flaw)` for each copy that it passes over.
//
// A stripe is checked before it's written, so what was written is right even if the call fails.
pub fn fetch<E>(
  manifest: Manifest,
  libraries: [Int],
  offset: Int,
  length: Int,
  share: fn(Int, Int, edit [u8]) -> Int fails E,
  ledger: fn(Int, Int, edit [u8]) -> Int fails E,
  report: fn(Int, Int, Flaw) fails E,
  sink: fn([u8]) fails E,
) fails E | Problem {
  code = manifest.code
  check_libraries(code, libraries)
  check_range(manifest, offset, length)
  if length == 0 { return }

  data_blocks = code.data_blocks()
  stripe_size = data_blocks * code.block_size
  end = offset + length
  (first, last) = (offset / stripe_size, (end - 1) / stripe_size)

  manifest_check = manifests.check_of(manifest)
  var solver = Solver.new(code, libraries[..code.needed])
  var chosen = List<Int>(), fetched = PlainStream.new()
  var blocks = Blocks.new(data_blocks + code.needed * code.helpers, width_of(manifest, first))
  for stripe in first..last + 1 {
    blocks.narrow(width_of(manifest, stripe))
    gather(code, manifest_check, libraries, stripe, edit chosen, edit blocks, share, ledger, report)
    if chosen.size < code.needed {
      fail Problem.too_few_copies(stripe: stripe, good: chosen.size, needed: code.needed)
    }

    if chosen != solver.chosen { solver = Solver.new(code, chosen) }
    size = solve_stripe(manifest, stripe, solver, edit blocks)

    // The range may start or end inside this stripe.
    start = stripe * stripe_size
    fetched.write(blocks.bytes[max(offset - start, 0)..min(end - start, size)], sink)
  }
}

fn check_range(manifest: Manifest, offset: Int, length: Int) fails Problem {
  // The sum of the offset and the length could overflow.
  if offset < 0 or length < 0 or length > manifest.size - offset {
    fail :no_such_range(offset: offset, length: length, size: manifest.size)
  }
}
