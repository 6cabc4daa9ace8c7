part of regenerating

// For one stripe, helper h holds the row w(h) * M, and sends the one block w(h) * M * w(lost).
// Those are d equations for the column M * w(lost), which is the lost row because M is symmetric.

// A helper's part in a repair. Reads its own share by `source(offset, edit into)`, and writes its
// sliver by `sink(bytes)`. A sliver doesn't depend on who else helps, so it's still good if another
// helper has to be replaced.
pub fn make_sliver<E>(
  manifest: Manifest,
  helper: Int,
  lost: Int,
  source: fn(Int, edit [u8]) -> Int fails E,
  sink: fn([u8]) fails E,
) fails E | Problem {
  spec code = manifest.code

  // It reads one share's worth and sends one sliver's worth. If what it read was the helper's share
  // of a collection, then what it sent is the right sliver.
  claim if succeeds { check_helper returned _ }
  claim before check_helper(used, library, share, sliver) {
    used == manifest
      and library == helper
      and share.size == manifest.share_size()
      and sliver.bytes.size == manifest.sliver_size()
      and every collection: List<u8> {
        if is_share(code, helper, collection, share.bytes) {
          is_sliver(code, helper, lost, collection, sliver.bytes)
        }
      }
  }

  check_library(manifest.code, helper)
  check_library(manifest.code, lost)
  if helper == lost { fail Problem.repeated_library(lost) }

  // The buffer holds a stripe of the share, and then the block to send.
  weights = weights_of(manifest.code, lost)
  count = weights.size
  sources = first_blocks(count)
  var share = Stream.new(), sliver = PlainStream.new()
  each_stripe(manifest, count + 1, (_done, edit blocks) => {
    invariant sliver.bytes.size == _done and share.size == _done * count
    invariant is_summary(code, lost, share.bytes, sliver.bytes)

    spec earlier = share.bytes
    edit row = blocks.span(0, count)
    if share.fill(edit row, source) < row.size { fail Problem.short_share(helper) }
    spec before = blocks
    prove share.bytes == earlier + before.span(0, count)
    blocks.combine(u32(count), weights, sources)
    proof sliver_grows(code, lost, earlier, sliver.bytes, before, blocks, sources)
    sliver.write(blocks.span(count, 1), sink)
  })

  proof summary_is_sliver(code, helper, lost, share.bytes, sliver.bytes)
  check_helper(manifest, helper, share, sliver)
}

// A sliver has no checksum, and is only passed for the caller's claims.
fn check_helper(manifest: Manifest, helper: Int, share: Stream, _sliver: PlainStream)
    fails Problem {
  require 0 <= helper < manifest.code.libraries
  claim succeeds == (checksum_of(share.bytes) == manifest.share_checksums[helper])

  check_share(manifest, helper, share)
}

// The newcomer's part in a repair. Reads the slivers by `source(helper, offset, edit into)`, and
// writes the lost share by `sink(bytes)`.
//
// Damage is only found at the end, so throw away what was written if the call fails.
pub fn rebuild<E>(
  repair: Repair,
  source: fn(Int, Int, edit [u8]) -> Int fails E,
  sink: fn([u8]) fails E,
) fails E | Problem {
  manifest = repair.manifest
  equations = repair.helpers.map(helper => weights_of(manifest.code, helper))
  proof codes.helpers_are_independent(manifest.code, repair.helpers, equations)
  weights = solution(equations)

  // The buffer holds a block from each helper, and then a stripe of the share.
  count = repair.helpers.size
  sources = first_blocks(count)
  var share = Stream.new(), slivers = List.filled(count, Stream.new())
  each_stripe(manifest, 2 * count, (_done, edit blocks) => {
    for slot, helper in repair.helpers {
      edit block = blocks.span(slot, 1)
      filled = slivers[slot].fill(edit block, (at, edit into) => source(helper, at, edit into))
      if filled < block.size { fail Problem.short_sliver(helper) }
    }

    for at, row in weights { blocks.combine(u32(count + at), row, sources) }
    share.write(blocks.span(count, count), sink)
  })

  if share.checksum != manifest.share_checksums[repair.lost] { fail Problem.damaged_sliver }
}

fn first_blocks(count: Size) -> List<u32> {
  claim are_first_blocks(result, count)

  List.filled_by(count, at => u32(at))
}

spec fn are_first_blocks(blocks: [u32], count: Int) -> Bool {
  blocks.size == count and every at, block in blocks { block == at }
}
