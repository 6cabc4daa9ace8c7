// A product-matrix regenerating code, which replaces a lost share by downloading only one share's
// worth of bytes.

pub module

import ./src/code as codes
import ./src/problem

pub type BlockSize = codes.BlockSize

pub type Count = codes.Count

pub type Code = codes.Code
pub type Problem = problem.Problem
