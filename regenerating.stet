// A product-matrix regenerating code, which replaces a lost share by downloading only one share's
// worth of bytes. src/code.stet explains the mathematics.
//
// The package does no input or output itself. Each call is given a `source` and a `sink`:
// - A source puts some of a stream's next bytes at the start of `into`, and returns how many, or 0
//   at the end. It's told their offset, but a stream is read once and in order, so a pipe will do.
// - A sink appends bytes to a stream.
// If either fails, the call stops with that failure.

pub module

part encoding, restoring, planning, repairing
part proofs/encoding, proofs/repairing

import ./src/blocks { Blocks, combined }
import ./src/code as codes { column_blocks, weights_of }
import ./src/format { column_of, is_share, is_sliver, matrices_in, row_of, rows_in }
import ./src/manifest as manifests
import ./src/matrix { Row }
import ./src/problem
import ./src/stream { PlainStream, Stream, checksum_of }
import ./src/stripes
import ./src/vectors { dot, entry, picked }

pub type Code = codes.Code
pub type Count = codes.Count
pub type BlockSize = codes.BlockSize
pub type Manifest = manifests.Manifest
pub type Problem = problem.Problem

// Calls `visit` once for each of a collection's stripes, with the same buffer of `count` blocks,
// which are as wide as that stripe's. It's also told how many matrices the earlier stripes held.
fn each_stripe<E>(manifest: Manifest, count: Size, visit: fn(Int, edit Blocks) fails E) fails E {
  (total, block_size) = (manifest.sliver_size(), manifest.code.block_size)
  var blocks = Blocks.new(count, min(total, block_size)), done = 0
  while done < total {
    invariant 0 <= done <= total and (done == total or done % block_size == 0)
    invariant blocks.count == count
    decreases total - done

    width = min(total - done, block_size)
    blocks.narrow(width)
    visit(done, edit blocks)
    done += width
  }
}

// Returns the weights that solve some equations, which the caller has proved to be independent.
fn solution(equations: [Row]) -> List<Row> {
  proved require equations.size <= 256 and matrix.is_square(equations, equations.size)
  proved require matrix.are_independent(equations)
  claim never panics
  claim matrix.is_square(result, equations.size) and matrix.undoes(result, equations)

  // allow(slow-guard): the rows' sizes are checked once for a whole stream.
  matrix.inverse(equations) else panic("the equations are independent")
}

fn check_library(code: Code, library: Int) fails Problem {
  if not (0 <= library < code.libraries) { fail :no_such_library(library) }
}

fn check_share(manifest: Manifest, library: Int, share: Stream) fails Problem {
  if share.checksum != manifest.share_checksums[library] { fail :damaged_share(library) }
}
