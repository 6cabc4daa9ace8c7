// A product-matrix regenerating code, which replaces a lost share by downloading only one share's
// worth of bytes. src/code.stet explains the mathematics.
//
// The package does no input or output itself. Each call is given a `source` and a `sink`:
// - A source puts some of a stream's next bytes at the start of `into`, and returns how many, or 0
//   at the end. It's told their offset, but a stream is read once and in order, so a pipe will do.
// - Only `make_ledger` reads its stream twice, so its source has to start again at offset 0.
// - The calls that read a ledger may skip forward in it or in a share, even past its end, but never
//   go back. If such a source returns 0, only that stripe is lost.
// - A sink appends bytes to a stream. Only `patch`'s writes in place, at an offset that it's given.
// If either fails, the call stops with that failure.

pub module

part encoding, restoring, planning, repairing, auditing, salvaging, patching, fetching
part proofs/encoding, proofs/repairing, proofs/solving, proofs/restoring
part proofs/auditing, proofs/salvaging, proofs/patching

import ./src/blocks { Blocks, Width, combined }
import ./src/code as codes { column_blocks, position, weights_of }
import ./src/format {
  column_of, data_in, is_copy, is_share, is_sliver, matrices_in, row_of, rows_in,
}
import ./src/ledger as ledgers { Fingerprint, Owner }
import ./src/manifest as manifests
import ./src/matrix { Row, applied }
import ./src/problem
import ./src/stream { Hash, PlainStream, Stream, checksum_of, fill_from, hash_of }
import ./src/stripes
import ./src/vectors { dot, entry, picked }

pub type Code = codes.Code
pub type Count = codes.Count
pub type BlockSize = codes.BlockSize
pub type Manifest = manifests.Manifest
pub type Hashes = manifests.Hashes
pub type Flaw = ledgers.Flaw
pub type Problem = problem.Problem

// How wide the blocks are in the stripe that comes after `done` matrices.
fn stripe_width(manifest: Manifest, done: Int) -> Width {
  min(manifest.sliver_size() - done, manifest.code.block_size)
}

// How wide the blocks are in a stripe, by its number.
fn width_of(manifest: Manifest, stripe: Int) -> Width {
  require 0 <= stripe < manifest.stripe_count()
  claim 0 < result <= manifest.code.block_size

  stripe_width(manifest, stripe * manifest.code.block_size)
}

// Where a stripe starts in a share.
fn offset_of(code: Code, stripe: Size) -> Int { stripe * code.block_size * code.helpers }

spec fn is_between_stripes(manifest: Manifest, done: Int) -> Bool {
  0 <= done <= manifest.sliver_size()
    and (done == manifest.sliver_size() or done % manifest.code.block_size == 0)
}

// Reads the next `count` blocks of each library's stream, into the buffer from `first` on. If a
// stream ends early, returns its library.
fn read_stripe<E>(
  libraries: [Int],
  edit streams: [Stream],
  edit blocks: Blocks,
  first: Size,
  count: Size,
  source: fn(Int, Int, edit [u8]) -> Int fails E,
) -> Int? fails E {
  proved require streams.size == libraries.size and first + streams.size * count <= blocks.count
  claim blocks.count == old blocks.count and blocks.width == old blocks.width
  claim if succeeds and result is none {
    have_read(old streams, streams, blocks, first, count, streams.size)
  }

  for slot, library in libraries {
    invariant have_read(old streams, streams, blocks, first, count, slot)

    edit into = blocks.span(first + slot * count, count)
    filled = streams[slot].fill(edit into, (at, edit rest) => source(library, at, edit rest))
    if filled < into.size { return library }
  }

  none
}

// The first `slots` streams have each gained their blocks of the buffer, and the rest nothing.
spec fn have_read(
  before: [Stream],
  after: [Stream],
  blocks: Blocks,
  first: Int,
  count: Int,
  slots: Int,
) -> Bool {
  after.size == before.size
    and first >= 0
    and count >= 0
    and first + after.size * count <= blocks.count
    and every slot, stream in after {
      stream.bytes
        == if slot < slots {
          before[slot].bytes + blocks.span(first + slot * count, count)
        } else {
          before[slot].bytes
        }
    }
}

// Returns the weights that solve some equations, which the caller has proved to be independent.
fn solution(equations: [Row]) -> List<Row> {
  proved require equations.size <= 256 and matrix.is_square(equations, equations.size)
  proved require matrix.are_independent(equations)
  claim never panics
  claim matrix.is_square(result, equations.size) and matrix.undoes(result, equations)

  // allow(slow-guard): the rows' sizes are checked once for a whole stream.
  matrix.inverse(equations) else panic("the equations are independent")
}

fn check_library(code: Code, library: Int) fails Problem {
  if not (0 <= library < code.libraries) { fail :no_such_library(library) }
}

fn check_share(manifest: Manifest, library: Int, share: Stream) fails Problem {
  if not matches_share(manifest, library, share) { fail :damaged_share(library) }
}

fn matches_share(manifest: Manifest, library: Int, share: Stream) -> Bool {
  require 0 <= library < manifest.code.libraries
  claim result == lists_share(manifest, library, share.bytes)

  share.checksum == manifest.share_checksums[library]
    and share.hash() == manifest.hashes.shares[library]
}

fn matches_collection(manifest: Manifest, collection: Stream) -> Bool {
  claim result == lists_collection(manifest, collection.bytes)

  collection.checksum == manifest.checksum and collection.hash() == manifest.hashes.collection
}

// The manifest has these bytes' checksum and their hash.
spec fn lists_share(manifest: Manifest, library: Int, share: [u8]) -> Bool {
  manifest.share_checksums.get(library) == checksum_of(share)
    and manifest.hashes.shares.get(library) == hash_of(share)
}

spec fn lists_collection(manifest: Manifest, collection: [u8]) -> Bool {
  manifest.checksum == checksum_of(collection) and manifest.hashes.collection == hash_of(collection)
}
