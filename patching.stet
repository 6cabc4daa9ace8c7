part of regenerating

// A patch is a repair of only some stripes, whose numbers are listed in rising order.

// A helper's part in a patch. Reads those stripes of its own share and ledger, each by
// `source(offset, edit into)`, and writes their blocks of its sliver by `sink(bytes)`. As in a
// whole repair, what it sends is still good if another helper has to be replaced.
pub fn make_patch_sliver<E>(
  manifest: Manifest,
  helper: Int,
  lost: Int,
  stripes: [Int],
  share: fn(Int, edit [u8]) -> Int fails E,
  ledger: fn(Int, edit [u8]) -> Int fails E,
  sink: fn([u8]) fails E,
) fails E | Problem {
  // It only sends a block for a stripe that's good, and sends just one for each that's listed.
  claim before PlainStream.write(_, _, _) {
    last read_copy(_, owner, stripe) returned found
      and found.1 is none
      and owner == Owner.new(manifest, helper)
      and stripes.has(stripe)
  } except [share, ledger, sink]

  claim if succeeds and not stripes.is_empty() {
    last PlainStream.write(sent) returned _ and sent.bytes.size == total_width(manifest, stripes)
  } except [share, ledger, sink]

  code = manifest.code
  check_library(code, helper)
  check_library(code, lost)
  if helper == lost { fail Problem.repeated_library(lost) }
  check_stripes(manifest, stripes)
  first = stripes.first() else return

  // The buffer holds a stripe of the share, and then the block to send.
  owner = Owner.new(manifest, helper)
  weights = weights_of(code, lost)
  count = weights.size
  sources = first_blocks(count)
  var sliver = PlainStream.new(), blocks = Blocks.new(count + 1, width_of_stripe(manifest, first))
  for done, stripe in stripes {
    invariant blocks.count == count + 1
      and sliver.bytes.size == total_width(manifest, stripes[..done])
    invariant done == 0
      or (last PlainStream.write(sent) returned _ and sent.bytes.size == sliver.bytes.size)

    blocks.narrow(width_of_stripe(manifest, stripe))
    (_, flaw) = read_copy(code, owner, stripe, edit blocks.span(0, count), share, ledger)
    match flaw {
      some(:damaged) => fail Problem.damaged_stripe(library: helper, stripe: stripe)
      some(:unchecked) => fail Problem.unsound_ledger(library: helper, stripe: stripe)
      none => {}
    }

    // Unless it's told this, an importer's proof searches for long.
    prove total_width(manifest, stripes[..done + 1]) == sliver.bytes.size + blocks.width
    blocks.combine(u32(count), weights, sources)
    sliver.write(blocks.span(count, 1), sink)
  }
}

// The damaged library's part in a patch. Reads the slivers by `slivers(helper, offset, edit into)`
// and its own ledger by `ledger(offset, edit into)`. Gives each rebuilt stripe to
// `sink(offset, bytes)`, to be written at that offset in the share.
//
// A stripe is checked before it's written, so what was written is right even if the call fails.
pub fn patch<E>(
  repair: Repair,
  stripes: [Int],
  slivers: fn(Int, Int, edit [u8]) -> Int fails E,
  ledger: fn(Int, edit [u8]) -> Int fails E,
  sink: fn(Int, [u8]) fails E,
) fails E | Problem {
  // It only writes a listed stripe that matches its part of the library's own ledger.
  claim before PlainStream.write(_, bytes, _) {
    last read_part(owner, stripe) returned some(listed)
      and listed == Fingerprint.of(bytes)
      and owner == Owner.new(repair.manifest, repair.lost)
      and stripes.has(stripe)
  } except [slivers, ledger, sink]

  // It downloads exactly as much as it writes, which is the size of the listed stripes.
  claim if succeeds and not stripes.is_empty() {
    (helpers, width) = (repair.manifest.code.helpers, total_width(repair.manifest, stripes))
    (last PlainStream.write(share) returned _ and share.bytes.size == helpers * width)
      and has_downloaded(helpers, width)
  } except [slivers, ledger, sink]

  manifest = repair.manifest
  check_stripes(manifest, stripes)
  first = stripes.first() else return

  // The buffer holds a block from each helper, and then a stripe of the share.
  owner = Owner.new(manifest, repair.lost)
  count = repair.helpers.size
  sources = first_blocks(count)
  var downloads = List.filled(count, Stream.new()), mended = PlainStream.new()
  var blocks = Blocks.new(2 * count, width_of_stripe(manifest, first))
  var weights = List<Row>()
  spec var width = 0
  for done, stripe in stripes {
    invariant width == total_width(manifest, stripes[..done])
    invariant blocks.count == 2 * count and mended.bytes.size == count * width
    invariant downloads.size == count and are_as_long(downloads, width)
    invariant done == 0 or (has_downloaded(count, width) and matrix.is_square(weights, count))
    invariant done == 0
      or (last PlainStream.write(share) returned _ and share.bytes.size == mended.bytes.size)

    listed = read_part(owner, stripe, ledger)
      else fail Problem.unsound_ledger(library: repair.lost, stripe: stripe)

    blocks.narrow(width_of_stripe(manifest, stripe))

    // Unless it's told this, the proof searches for long.
    prove total_width(manifest, stripes[..done + 1]) == width + blocks.width
    spec earlier = downloads
    if read_stripe(repair.helpers, edit downloads, edit blocks, 0, 1, slivers) is some(helper) {
      fail Problem.short_patch_sliver(helper: helper, stripe: stripe)
    }

    // Solving waits until here, so it costs little to ask whether the ledger can check a stripe.
    if done == 0 {
      equations = repair.helpers.map(helper => weights_of(manifest.code, helper))
      proof codes.helpers_are_independent(manifest.code, repair.helpers, equations)
      weights = solution(equations)
    }

    proof downloads_grow(earlier, downloads, blocks, width)
    rebuild_stripe(edit blocks, weights, sources)
    row = blocks.span(count, count)
    if Fingerprint.of(row) != listed { fail Problem.wrong_patch_sliver(stripe: stripe) }
    mended.write(row, bytes => sink(start_in_share(manifest.code, stripe), bytes))
    spec width += blocks.width
  }
}

// How many bytes these stripes have in a sliver. In a share, they have `helpers` times as many.
spec fn total_width(manifest: Manifest, stripes: [Int]) -> Int {
  block_size = manifest.code.block_size
  stripes.sum(stripe => min(manifest.sliver_size() - stripe * block_size, block_size))
}

// Each helper's sliver has given `width` bytes.
spec fn has_downloaded(helpers: Int, width: Int) -> Bool {
  last read_stripe(_, slivers) returned none
    and payload(slivers) == helpers * width
    and are_as_long(slivers, width)
}

spec fn are_as_long(slivers: [Stream], size: Int) -> Bool {
  opaque
  every sliver in slivers { sliver.size == size }
}

fn check_stripes(manifest: Manifest, stripes: [Int]) fails Problem {
  claim succeeds == every at, stripe in stripes {
    0 <= stripe < manifest.stripe_count() and (at == 0 or stripes[at - 1] < stripe)
  }

  var previous = -1
  for stripe in stripes {
    if not (0 <= stripe < manifest.stripe_count()) { fail :no_such_stripe(stripe) }
    if stripe == previous { fail :repeated_stripe(stripe) }
    if stripe < previous { fail :stripe_out_of_order(stripe) }
    previous = stripe
  }
}
