part of regenerating

// A patch is a repair of only some stripes, whose numbers are listed in rising order.

// A helper's part in a patch. Reads those stripes of its own share and ledger, each by
// `source(offset, edit into)`, and writes their blocks of its sliver by `sink(bytes)`. As in a
// whole repair, what it sends is still good if another helper has to be replaced.
pub fn make_patch_sliver<E>(
  manifest: Manifest,
  helper: Int,
  lost: Int,
  stripes: [Int],
  share: fn(Int, edit [u8]) -> Int fails E,
  ledger: fn(Int, edit [u8]) -> Int fails E,
  sink: fn([u8]) fails E,
) fails E | Problem {
  code = manifest.code
  check_library(code, helper)
  check_library(code, lost)
  if helper == lost { fail Problem.repeated_library(lost) }
  check_stripes(manifest, stripes)
  first = stripes.first() else return

  // The buffer holds a stripe of the share, and then the block to send.
  owner = Owner.new(manifest, helper)
  weights = weights_of(code, lost)
  count = weights.size
  sources = first_blocks(count)
  var sliver = PlainStream.new(), blocks = Blocks.new(count + 1, width_of(manifest, first))
  for stripe in stripes {
    blocks.narrow(width_of(manifest, stripe))
    (_, flaw) = read_copy(code, owner, stripe, edit blocks.span(0, count), share, ledger)
    match flaw {
      some(:damaged) => fail Problem.damaged_stripe(library: helper, stripe: stripe)
      some(:unchecked) => fail Problem.unsound_ledger(library: helper, stripe: stripe)
      none => {}
    }

    blocks.combine(u32(count), weights, sources)
    sliver.write(blocks.span(count, 1), sink)
  }
}

// The damaged library's part in a patch. Reads the slivers by `slivers(helper, offset, edit into)`
// and its own ledger by `ledger(offset, edit into)`. Gives each rebuilt stripe to
// `sink(offset, bytes)`, to be written at that offset in the share.
//
// A stripe is checked before it's written, so what was written is right even if the call fails.
pub fn patch<E>(
  repair: Repair,
  stripes: [Int],
  slivers: fn(Int, Int, edit [u8]) -> Int fails E,
  ledger: fn(Int, edit [u8]) -> Int fails E,
  sink: fn(Int, [u8]) fails E,
) fails E | Problem {
  manifest = repair.manifest
  check_stripes(manifest, stripes)
  first = stripes.first() else return

  equations = repair.helpers.map(helper => weights_of(manifest.code, helper))
  proof codes.helpers_are_independent(manifest.code, repair.helpers, equations)
  weights = solution(equations)

  // The buffer holds a block from each helper, and then a stripe of the share.
  owner = Owner.new(manifest, repair.lost)
  count = repair.helpers.size
  sources = first_blocks(count)
  var received = List.filled(count, Stream.new()), mended = PlainStream.new()
  var blocks = Blocks.new(2 * count, width_of(manifest, first))
  for stripe in stripes {
    listed = read_part(owner, stripe, ledger)
      else fail Problem.unsound_ledger(library: repair.lost, stripe: stripe)

    blocks.narrow(width_of(manifest, stripe))
    if read_stripe(repair.helpers, edit received, edit blocks, 0, 1, slivers) is some(helper) {
      fail Problem.short_patch_sliver(helper: helper, stripe: stripe)
    }

    rebuild_stripe(edit blocks, weights, sources)
    row = blocks.span(count, count)
    if Fingerprint.of(row) != listed { fail Problem.wrong_patch_sliver(stripe: stripe) }
    mended.write(row, bytes => sink(offset_of(manifest.code, stripe), bytes))
  }
}

fn check_stripes(manifest: Manifest, stripes: [Int]) fails Problem {
  var previous = -1
  for stripe in stripes {
    if not (0 <= stripe < manifest.stripe_count()) { fail :no_such_stripe(stripe) }
    if stripe == previous { fail :repeated_stripe(stripe) }
    if stripe < previous { fail :stripe_out_of_order(stripe) }
    previous = stripe
  }
}
