part of regenerating

// For one stripe, helper h holds the row w(h) * M, and sends the one block w(h) * M * w(lost).
// Those are d equations for the column M * w(lost), which is the lost row because M is symmetric.

// A helper's part in a repair. Reads its own share by `source(offset, edit into)`, and writes its
// sliver by `sink(bytes)`. A sliver doesn't depend on who else helps, so it's still good if another
// helper has to be replaced.
pub fn make_sliver<E>(
  manifest: Manifest,
  helper: Int,
  lost: Int,
  source: fn(Int, edit [u8]) -> Int fails E,
  sink: fn([u8]) fails E,
) fails E | Problem {
  spec code = manifest.code

  // It reads one share's worth and sends one sliver's worth. If what it read was the helper's share
  // of a collection, then what it sent is the right sliver.
  claim if succeeds { check_helper returned _ }
  claim before check_helper(used, library, share, sliver) {
    used == manifest
      and library == helper
      and share.size == manifest.share_size()
      and sliver.bytes.size == manifest.sliver_size()
      and every collection: List<u8> {
        if is_share(code, helper, collection, share.bytes) {
          is_sliver(code, helper, lost, collection, sliver.bytes)
        }
      }
  }

  check_library(manifest.code, helper)
  check_library(manifest.code, lost)
  if helper == lost { fail Problem.repeated_library(lost) }

  // The buffer holds a stripe of the share, and then the block to send.
  weights = weights_of(manifest.code, lost)
  count = weights.size
  sources = first_blocks(count)
  var share = Stream.new(), sliver = PlainStream.new()
  var blocks = Blocks.new(count + 1, width_of_stripe(manifest, 0))
  for stripe in 0..manifest.stripe_count() {
    spec done = matrices_before(manifest, stripe)

    invariant blocks.count == count + 1
    invariant sliver.bytes.size == done and share.size == done * count
    invariant is_summary(code, lost, share.bytes, sliver.bytes)

    proof stripes_tile(manifest, stripe)
    blocks.narrow(width_of_stripe(manifest, stripe))
    spec earlier = share.bytes
    edit row = blocks.span(0, count)
    if share.fill(edit row, source) < row.size { fail Problem.short_share(helper) }
    spec before = blocks
    prove share.bytes == earlier + before.span(0, count)
    blocks.combine(u32(count), weights, sources)
    proof sliver_grows(code, lost, earlier, sliver.bytes, before, blocks, sources)
    sliver.write(blocks.span(count, 1), sink)
  }

  proof summary_is_sliver(code, helper, lost, share.bytes, sliver.bytes)
  check_helper(manifest, helper, share, sliver)
}

// A sliver has no checksum, and is only passed for the caller's claims.
fn check_helper(manifest: Manifest, helper: Int, share: Stream, _sliver: PlainStream)
    fails Problem {
  require 0 <= helper < manifest.code.libraries
  claim succeeds == lists_share(manifest, helper, share.bytes)

  check_share(manifest, helper, share)
}

// The newcomer's part in a repair. Reads the slivers by `source(helper, offset, edit into)`, and
// writes the lost share by `sink(bytes)`.
//
// Damage is only found at the end, so throw away what was written if the call fails.
pub fn rebuild<E>(
  repair: Repair,
  source: fn(Int, Int, edit [u8]) -> Int fails E,
  sink: fn([u8]) fails E,
) fails E | Problem {
  spec code = repair.manifest.code

  // It downloads exactly as much as it writes, which is one share's worth. If what it read was the
  // helpers' slivers of a collection, then what it wrote is identical to the lost share.
  claim if succeeds { check_rebuilt returned _ }
  claim before check_rebuilt(used, slivers, share) {
    identical(used, repair)
      and share.size == repair.manifest.share_size()
      and (every sliver in slivers { sliver.size == repair.manifest.sliver_size() })
      and payload(slivers) == share.size
      and every collection: List<u8> {
        every lost: List<u8> {
          if is_share(code, repair.lost, collection, lost)
              and are_slivers(repair, collection, slivers) {
            share.bytes == lost
          }
        }
      }
  }

  manifest = repair.manifest
  equations = repair.helpers.map(helper => weights_of(manifest.code, helper))
  proof codes.helpers_are_independent(manifest.code, repair.helpers, equations)
  weights = solution(equations)

  // The buffer holds a block from each helper, and then a stripe of the share.
  count = repair.helpers.size
  sources = first_blocks(count)
  var share = Stream.new(), slivers = List.filled(count, Stream.new())
  var blocks = Blocks.new(2 * count, width_of_stripe(manifest, 0))
  for stripe in 0..manifest.stripe_count() {
    spec done = matrices_before(manifest, stripe)

    invariant blocks.count == 2 * count
    invariant is_rebuilt(code, weights, slivers, share.bytes, done)

    proof stripes_tile(manifest, stripe)
    blocks.narrow(width_of_stripe(manifest, stripe))
    spec earlier = slivers
    if read_stripe(repair.helpers, edit slivers, edit blocks, 0, 1, source) is some(helper) {
      fail Problem.short_sliver(helper)
    }

    spec before = blocks
    rebuild_stripe(edit blocks, weights, sources)
    proof rebuilt_grows(code, weights, earlier, slivers, share.bytes, before, blocks, done)
    share.write(blocks.span(count, count), sink)
  }

  spec done = manifest.sliver_size()
  prove is_rebuilt(code, weights, slivers, share.bytes, done)
  prove every collection: List<u8> {
    every lost: List<u8> {
      if is_share(code, repair.lost, collection, lost)
          and are_slivers(repair, collection, slivers) {
        share.bytes == lost
      }
    }
  } by {
    rebuilt_is_identical(repair, equations, weights, slivers, share.bytes, done, collection, lost)
  }

  proof payload_adds_up(slivers, done)
  check_rebuilt(repair, slivers, share)
}

spec fn payload(slivers: [Stream]) -> Int { slivers.sum(sliver => sliver.size) }

spec fn are_slivers(repair: Repair, collection: [u8], slivers: [Stream]) -> Bool {
  slivers.size == repair.helpers.size and every slot, helper in repair.helpers {
    is_sliver(repair.manifest.code, helper, repair.lost, collection, slivers[slot].bytes)
  }
}

// The slivers have no checksums, and are only passed for the caller's claims.
fn check_rebuilt(repair: Repair, _slivers: [Stream], share: Stream) fails Problem {
  claim succeeds == lists_share(repair.manifest, repair.lost, share.bytes)

  if not matches_share(repair.manifest, repair.lost, share) { fail :damaged_sliver }
}
