// A product-matrix regenerating code, which replaces a lost share by downloading only one share's
// worth of bytes. src/code.stet explains the mathematics.
//
// The package does no input or output itself. Each call is given a `source` and a `sink`:
// - A source puts some of a stream's next bytes at the start of `into`, and returns how many, or 0
//   at the end. It's told their offset, but a stream is read once and in order, so a pipe will do.
// - Only `make_ledger` reads its stream twice, so its source has to start again at offset 0.
// - The calls that read a ledger may skip forward in it or in a share, even past its end, but never
//   go back. If such a source returns 0, only that stripe is lost.
// - A sink appends bytes to a stream. Only `patch`'s writes in place, at an offset that it's given.
// If either fails, the call stops with that failure.

pub module

// The calls are in these parts, what they share is in common/, and the lemmas are in proofs/.
part encoding, restoring, planning, repairing, auditing, salvaging, patching, fetching
part common/checking, common/numbering, common/reading, common/solving, common/recovering
part proofs/encoding, proofs/repairing, proofs/solving, proofs/restoring
part proofs/numbering, proofs/recovering, proofs/patching

import ./src/blocks { Blocks, Width, combined }
import ./src/code as codes { column_blocks, position, weights_of }
import ./src/format {
  column_of, data_in, is_copy, is_share, is_sliver, matrices_in, row_of, rows_in,
}
import ./src/ledger as ledgers { Fingerprint, Owner }
import ./src/manifest as manifests
import ./src/matrix { Row, applied }
import ./src/problem
import ./src/stream { Hash, PlainStream, Stream, checksum_of, fill_from, hash_of }
import ./src/stripes
import ./src/vectors { dot, entry, picked }

pub type Code = codes.Code
pub type Count = codes.Count
pub type BlockSize = codes.BlockSize
pub type Manifest = manifests.Manifest
pub type Hashes = manifests.Hashes
pub type Flaw = ledgers.Flaw
pub type Problem = problem.Problem
