// Sums of products of bytes, and their laws. This is only for claims, and none of it is compiled.
import ./field { times }

// A vector is zero past its end, which is what padding and a matrix's empty corner both need.
pub spec fn entry(vector: [u8], at: Int) -> u8 { vector.get(at) else 0 }

pub spec fn term(a: [u8], b: [u8], at: Int) -> u8 { times(entry(a, at), entry(b, at)) }

// The sum of the products of two vectors' first `count` entries.
pub spec fn dot(a: [u8], b: [u8], count: Int) -> u8 {
  if count <= 0 { 0 } else { dot(a, b, count - 1) ^ term(a, b, count - 1) }
}

pub proof fn same_terms(a: [u8], b: [u8], c: [u8], d: [u8], count: Int) {
  require every at in 0..count { term(a, b, at) == term(c, d, at) }
  claim dot(a, b, count) == dot(c, d, count)
}

// If all the terms but one are zero, that one is the sum.
pub proof fn one_term(a: [u8], b: [u8], count: Int, only: Int) {
  require every at in 0..count { at == only or term(a, b, at) == 0 }
  claim dot(a, b, count) == if 0 <= only < count { term(a, b, only) } else { 0 }
}

// The entries at some positions.
pub spec fn picked(vector: [u8], positions: [u32]) -> [u8] {
  opaque

  claim result.size == positions.size
  claim every at, position in positions { result[at] == entry(vector, position) }

  positions.map(position => entry(vector, position))
}

// The bytes at one offset in each of some blocks that lie end to end. Blocks are summed a byte at a
// time, so each such cross section is a problem of its own.
pub spec fn section(bytes: [u8], count: Int, width: Int, at: Int) -> [u8] {
  opaque

  claim result.size == max(count, 0)
  claim every block in 0..count { result[block] == entry(bytes, block * width + at) }

  range_list(0, count).map(block => entry(bytes, block * width + at))
}
