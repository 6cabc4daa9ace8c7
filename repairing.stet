part of regenerating

// For one stripe, helper h holds the row w(h) * M, and sends the one block w(h) * M * w(lost).
// Those are d equations for the column M * w(lost), which is the lost row because M is symmetric.

// A helper's part in a repair. Reads its own share by `source(offset, edit into)`, and writes its
// sliver by `sink(bytes)`. A sliver doesn't depend on who else helps, so it's still good if another
// helper has to be replaced.
pub fn make_sliver<E>(
  manifest: Manifest,
  helper: Int,
  lost: Int,
  source: fn(Int, edit [u8]) -> Int fails E,
  sink: fn([u8]) fails E,
) fails E | Problem {
  check_library(manifest.code, helper)
  check_library(manifest.code, lost)
  if helper == lost { fail Problem.repeated_library(lost) }

  // The buffer holds a stripe of the share, and then the block to send.
  weights = weights_of(manifest.code, lost)
  count = weights.size
  sources = first_blocks(count)
  var share = Stream.new(), sliver: History = proof_only([])
  each_stripe(manifest, count + 1, (edit blocks) => {
    edit row = blocks.span(0, count)
    if share.fill(edit row, source) < row.size { fail Problem.short_share(helper) }
    blocks.combine(u32(count), weights, sources)
    stream.write(blocks.span(count, 1), edit sliver, sink)
  })

  check_share(manifest, helper, share)
}

// The newcomer's part in a repair. Reads the slivers by `source(helper, offset, edit into)`, and
// writes the lost share by `sink(bytes)`.
//
// Damage is only found at the end, so throw away what was written if the call fails.
pub fn rebuild<E>(
  repair: Repair,
  source: fn(Int, Int, edit [u8]) -> Int fails E,
  sink: fn([u8]) fails E,
) fails E | Problem {
  manifest = repair.manifest
  equations = repair.helpers.map(helper => weights_of(manifest.code, helper))
  proof codes.helpers_are_independent(manifest.code, repair.helpers, equations)
  weights = solution(equations)

  // The buffer holds a block from each helper, and then a stripe of the share.
  count = repair.helpers.size
  sources = first_blocks(count)
  var share = Stream.new(), slivers = List.filled(count, Stream.new())
  each_stripe(manifest, 2 * count, (edit blocks) => {
    for slot, helper in repair.helpers {
      edit block = blocks.span(slot, 1)
      filled = slivers[slot].fill(edit block, (at, edit into) => source(helper, at, edit into))
      if filled < block.size { fail Problem.short_sliver(helper) }
    }

    for at, row in weights { blocks.combine(u32(count + at), row, sources) }
    share.write(blocks.span(count, count), sink)
  })

  if share.checksum != manifest.share_checksums[repair.lost] { fail Problem.damaged_sliver }
}

fn first_blocks(count: Size) -> List<u32> { List.filled_by(count, at => u32(at)) }
