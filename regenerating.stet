// A product-matrix regenerating code, which replaces a lost share by downloading only one share's
// worth of bytes. src/code.stet explains the mathematics.
//
// The package does no input or output itself. Each call is given a `source` and a `sink`:
// - A source puts some of a stream's next bytes at the start of `into`, and returns how many, or 0
//   at the end. It's told their offset, but a stream is read once and in order, so a pipe will do.
// - A sink appends bytes to a stream.
// If either fails, the call stops with that failure.

pub module

part encoding

import ./src/blocks { Blocks }
import ./src/code as codes { column_blocks, weights_of }
import ./src/manifest as manifests
import ./src/problem
import ./src/stream { Stream }

pub type Code = codes.Code
pub type Count = codes.Count
pub type BlockSize = codes.BlockSize
pub type Manifest = manifests.Manifest
pub type Problem = problem.Problem
