// Sums of products of bytes, and their laws. This is only for claims, and none of it is compiled.
import ./field { times }

// A vector is zero past its end, which is what padding and a matrix's empty corner both need.
pub spec fn entry(vector: [u8], at: Int) -> u8 { vector.get(at) else 0 }

pub spec fn term(a: [u8], b: [u8], at: Int) -> u8 { times(entry(a, at), entry(b, at)) }

// The sum of the products of two vectors' first `count` entries.
pub spec fn dot(a: [u8], b: [u8], count: Int) -> u8 {
  if count <= 0 { 0 } else { dot(a, b, count - 1) ^ term(a, b, count - 1) }
}

pub proof fn same_terms(a: [u8], b: [u8], c: [u8], d: [u8], count: Int) {
  require every at in 0..count { term(a, b, at) == term(c, d, at) }
  claim dot(a, b, count) == dot(c, d, count)
}

// If all the terms but one are zero, that one is the sum.
pub proof fn one_term(a: [u8], b: [u8], count: Int, only: Int) {
  require every at in 0..count { at == only or term(a, b, at) == 0 }
  claim dot(a, b, count) == if 0 <= only < count { term(a, b, only) } else { 0 }
}

// The entries at some positions.
pub spec fn picked(vector: [u8], positions: [u32]) -> [u8] {
  opaque

  claim result.size == positions.size
  claim every at, position in positions { result[at] == entry(vector, position) }

  positions.map(position => entry(vector, position))
}

// The bytes at one offset in each of some blocks that lie end to end. Blocks are summed a byte at a
// time, so each such cross section is a problem of its own.
pub spec fn section(bytes: [u8], count: Int, width: Int, at: Int) -> [u8] {
  opaque

  claim result.size == max(count, 0)
  claim every block in 0..count { result[block] == entry(bytes, block * width + at) }

  range_list(0, count).map(block => entry(bytes, block * width + at))
}

// Terms that are zero at the end make no difference.
pub proof fn zero_tail(a: [u8], b: [u8], count: Int, longer: Int) {
  require count <= longer, every at in count..longer { term(a, b, at) == 0 }
  claim dot(a, b, longer) == dot(a, b, count)
  decreases longer - count

  if count < longer { zero_tail(a, b, count, longer - 1) }
}

// If `sum` is a + factor * b, then so is its product with any vector.
pub proof fn is_linear(sum: [u8], a: [u8], factor: u8, b: [u8], x: [u8], count: Int) {
  require every at in 0..count { entry(sum, at) == entry(a, at) ^ times(factor, entry(b, at)) }
  claim dot(sum, x, count) == dot(a, x, count) ^ times(factor, dot(b, x, count))

  if count > 0 {
    last = count - 1
    is_linear(sum, a, factor, b, x, last)
    linear_step(
      dot(a, x, last),
      dot(b, x, last),
      entry(a, last),
      entry(b, last),
      entry(x, last),
      factor,
    )
  }
}

proof fn linear_step(a_sum: u8, b_sum: u8, a: u8, b: u8, x: u8, factor: u8) {
  claim (a_sum ^ times(factor, b_sum)) ^ times(a ^ times(factor, b), x)
    == (a_sum ^ times(a, x)) ^ times(factor, b_sum ^ times(b, x))

  field.distributes(x, a, times(factor, b))
  field.regroups(factor, b, x)
  field.distributes(factor, b_sum, times(b, x))
}

pub proof fn splits(a: [u8], b: [u8], first: Int, rest: Int) {
  require 0 <= first <= a.size, first <= b.size, 0 <= rest
  claim dot(a, b, first + rest) == dot(a, b, first) ^ dot(a[first..], b[first..], rest)
  decreases rest

  if rest > 0 { splits(a, b, first, rest - 1) }
}
