// A code's parameters and its mathematics, which is the minimum-bandwidth product-matrix code of
// Rashmi, Shah and Kumar (2011). Their n, k and d are `libraries`, `needed` and `helpers`.
//
// The data fills a symmetric d by d matrix M, apart from a corner that stays zero:
//
//     0 1 2 3     With k = 2 and d = 4, the matrix holds 7 entries of data.
//     1 4 5 6
//     2 5 . .
//     3 6 . .
//
// Each library has a row of d weights, and stores the d entries of weights * M. An entry is a whole
// block of bytes, so one *stripe* of the collection is as many matrices as a block has bytes.

part proofs/layout, proofs/weights

import json { Json }
import ./blocks { lanes, max_width }
import ./field { times }
import ./matrix { Row, applied, is_zero }
import ./polynomials { value }
import ./problem { Problem }
import ./vectors { dot, entry }

// Each library needs a byte of its own as its point on a polynomial.
const max_libraries = 256

// By default, a stream's buffer is about this large, so that it stays in a core's cache.
const buffer_goal = 1 << 20

// No call's buffer is larger than this, whatever the block size.
const max_buffer = 1 << 30

pub type Count = Int where 1 <= it <= max_libraries
pub type BlockSize = Int where 1 <= it <= max_width

pub type Code {
  pub readonly libraries: Count,
  pub readonly needed: Count,
  pub readonly helpers: Count,
  pub readonly block_size: BlockSize,
}
  where needed <= helpers < libraries,
    max_blocks(needed, helpers) * block_size <= max_buffer, "block_size is too large for this code"

pub Code is Equal, Json

// A code with a share for each of `libraries`, of which any `needed` restore the collection, and
// any `helpers` rebuild another. A block size is fastest if it's a multiple of 256.
pub fn Code.new(libraries: Int, needed: Int, helpers: Int, block_size: Int? = none) -> Code
    fails Problem {
  // A default block size is always allowed, and another is if it keeps the buffer within 1 GiB.
  claim succeeds
    == (1 <= needed <= helpers < libraries <= 256
      and if block_size is some(given) {
        1 <= given <= 1 << 24 and helpers * (2 * needed + 1) * given <= 1 << 30
      })

  if not (1 <= needed <= helpers < libraries <= max_libraries) { fail :impossible_code }
  size = block_size else default_block_size(needed, helpers)
  if not (1 <= size <= max_width) { fail :bad_block_size(size) }
  largest = max_buffer / max_blocks(needed, helpers)
  if size > largest { fail :block_too_large(given: size, largest: largest) }
  Code { libraries, needed, helpers, block_size: size }
}

// No call's buffer has more blocks than this.
fn max_blocks(needed: Count, helpers: Count) -> Int { helpers * (2 * needed + 1) }

// Restoring has the largest buffer, which holds a stripe's data and `needed` shares of it.
fn default_block_size(needed: Count, helpers: Count) -> Int {
  require needed <= helpers
  claim 1 <= result <= max_width and max_blocks(needed, helpers) * result <= max_buffer

  blocks = entries_in_rows(needed, helpers) + needed * helpers
  size = max(buffer_goal / blocks / lanes, 1) * lanes

  // Either the blocks are as narrow as they get, or the buffer meets its goal.
  prove size == lanes or blocks * size <= buffer_goal

  // The limit counts at most three times as many blocks as this does.
  prove max_blocks(needed, helpers) <= 3 * blocks
  size
}

// How many entries the first rows of a matrix have on or above its diagonal.
fn entries_in_rows(rows: Int, columns: Int) -> Int {
  claim if rows >= 0 { result == row_start(rows, columns) }

  rows * columns - rows * (rows - 1) / 2
}

// The same, for claims. Each row has one entry less than the row above.
spec fn row_start(rows: Int, columns: Int) -> Int {
  if rows <= 0 { 0 } else { row_start(rows - 1, columns) + columns - (rows - 1) }
}

// Which of a stripe's blocks is at a place in M.
pub spec fn position(code: Code, row: Int, column: Int) -> Int {
  row_start(min(row, column), code.helpers) + max(row, column) - min(row, column)
}

// How many blocks of the collection a stripe holds.
pub fn Code.data_blocks(self) -> Int {
  // This is the paper's count: a symmetric k by k block, and a k by d - k block beside it.
  claim result == @needed * (@needed + 1) / 2 + @needed * (@helpers - @needed)
  claim result == row_start(@needed, @helpers) and 1 <= result <= 1 << 16

  entries_in_rows(@needed, @helpers)
}

// How many bytes each helper sends for a repair, given the size of the collection.
pub fn Code.sliver_size(self, collection_size: Size) -> Size {
  // There's room for every byte, and less than one matrix of padding.
  claim collection_size <= result * @data_blocks() < collection_size + @data_blocks()

  collection_size.ceil_div(@data_blocks())
}

// How many bytes each library stores, given the size of the collection.
pub fn Code.share_size(self, collection_size: Size) -> Int {
  @helpers * @sliver_size(collection_size)
}

// The positions in a stripe of the blocks in one column of M, from the top, without the zero
// corner. Since M is symmetric, that's a row too.
pub fn column_blocks(code: Code, column: Int) -> List<u32> {
  require 0 <= column < code.helpers
  claim never panics
  claim is_column(code, column, result)

  height = if column < code.needed { code.helpers } else { code.needed }
  List.filled_by(height, row => {
    (top, right) = (min(row, column), max(row, column))
    u32(entries_in_rows(top, code.helpers) + right - top)
  })
}

pub spec fn is_column(code: Code, column: Int, blocks: [u32]) -> Bool {
  blocks.size == (if column < code.needed { code.helpers } else { code.needed })
    and every row, block in blocks { block == position(code, row, column) }
}

// A library's weights are the values of d polynomials at its number. The first k polynomials span
// those of degree below k, and all d span those of degree below d. So, as with the paper's
// Vandermonde matrix, any d rows are independent, and so are the first k columns of any k rows.
// Unlike with that matrix, the first k libraries get unit rows, and so hold the data as it is.
pub fn weights_of(code: Code, library: Int) -> Row {
  require 0 <= library < code.libraries
  claim never panics
  claim result == code.weights(library)

  List.filled_by(code.helpers, node => {
    lagrange_basis(
      if node < code.needed { code.needed } else { code.helpers },
      u8(node),
      u8(library),
    )
  })
}

// The value at x of the lowest polynomial that's 1 at `node`, and 0 at the other bytes below
// `nodes`.
fn lagrange_basis(nodes: Count, node: u8, x: u8) -> u8 {
  claim result == basis(nodes, node, x)

  var above: u8 = 1, below: u8 = 1
  for other in 0..nodes {
    invariant above == gaps(other, node, x) and below == gaps(other, node, node)

    if other == node { continue }
    proof field.tables_multiply(x ^ u8(other), above)
    above = field.products[x ^ u8(other)].times(above)
    below = field.products[node ^ u8(other)].times(below)
  }

  proof field.inverts(below)
  proof unfold times(above, field.reciprocal(below))
  field.multiply(above, field.inverse(below))
}

// The weights as docs/format.md defines them, for claims.
pub spec fn Code.weights(self, library: Int) -> [u8] {
  opaque

  claim result.size == @helpers
  claim every node, weight in result { weight == basis(@nodes(node), node, point(library)) }

  range_list(0, @helpers).map(node => basis(@nodes(node), node, point(library)))
}

// Each is one of the code's libraries, and none is there twice.
pub spec fn Code.are_libraries(self, list: [Int]) -> Bool {
  every at, library in list {
    0 <= library < @libraries and every earlier in 0..at { list[earlier] != library }
  }
}

spec fn Code.nodes(self, node: Int) -> Int {
  if node < @needed { @needed } else { @helpers }
}

spec fn point(number: Int) -> u8 {
  if 0 <= number < 256 { u8(number) } else { 0 }
}

spec fn basis(nodes: Int, node: Int, x: u8) -> u8 {
  times(gaps(nodes, node, x), basis_scale(nodes, node))
}

spec fn basis_scale(nodes: Int, node: Int) -> u8 {
  field.reciprocal(gaps(nodes, node, point(node)))
}

// The product of x's differences from the points below `nodes`, other than `node`.
spec fn gaps(nodes: Int, node: Int, x: u8) -> u8 {
  claim if nodes <= 256 { (result == 0) == (x < nodes and x != node) }

  if nodes <= 0 { return 1 }
  earlier = gaps(nodes - 1, node, x)
  if nodes - 1 == node { earlier } else { times(x ^ point(nodes - 1), earlier) }
}
