// The fixed buffer that a stream passes through, and the one hot loop, which sums its blocks.

part proofs/blocks

import ./field
import ./vectors { dot, entry, picked, section }

pub const max_width = 1 << 24

pub type Width = Int where 0 <= it <= max_width

// How many bytes are summed at once. Eight AVX2 registers hold that many, and four with AVX-512.
pub const lanes = 256

// Blocks of one width that lie end to end, and are named by their positions.
pub type Blocks {
  pub readonly bytes: List<u8>,
  pub readonly count: Size,
  pub readonly width: Width,
}
  claim @count * @width <= @bytes.size

pub spec fn Blocks.section(self, at: Int) -> [u8] { section(@bytes, @count, @width, at) }

pub fn Blocks.new(count: Size, width: Width) -> Blocks {
  // Running out of memory would stop the caller's whole program, so no buffer is over 1 GiB.
  proved require count * width <= 1_073_741_824

  Blocks { bytes: List.filled(count * width, u8(0)), count, width }
}

// Lays the blocks out again in the same memory, for a stream's last stripe. No bytes are moved.
pub fn Blocks.narrow(edit self, width: Width) {
  require width <= @width

  @width = width
}

// The bytes of `count` blocks in a row.
pub fn Blocks.span(self, first: Int, count: Int) -> edit [u8] {
  require 0 <= first <= first + count <= @count

  @bytes[first * @width..(first + count) * @width]
}

// Sets a block to the sum of the source blocks, each times its weight. The target can't be one of
// the sources.
pub fn Blocks.combine(edit self, target: u32, weights: [u8], sources: [u32]) {
  require weights.size == sources.size
  proved require target < @count
    and every source in sources { source < @count and source != target }
  claim never allocates
  claim never panics
  claim @count == old @count and @width == old @width
  claim every at in 0..@width {
    @section(at) == combined((old self).section(at), target, weights, sources)
  }

  spec goal = Sum { bytes: @bytes, width: @width, weights, sources }
  if only_source(weights) is some(at) {
    @bytes.copy_items(sources[at] * @width, target * @width, @width)
    prove every offset in 0..@width {
      goal.partial(offset, weights.size) == entry(goal.bytes, sources[at] * @width + offset)
    } by {
      vectors.one_term(weights, goal.inputs(offset), weights.size, at)
    }
  } else {
    sum_blocks(edit @bytes, @width, target, weights, sources)
  }

  prove every at in 0..@width {
    @section(at) == combined((old self).section(at), target, weights, sources)
  } by {
    stored_in_section(goal, @bytes, @count, target, at)
  }
}

// What `combine` does to each cross section.
pub spec fn combined(before: [u8], target: Int, weights: [u8], sources: [u32]) -> [u8] {
  require 0 <= target < before.size

  before.with_item_at(target, dot(weights, picked(before, sources), weights.size))
}

// If the weights just pick out one source, returns its position.
fn only_source(weights: [u8]) -> Int? {
  claim if result is some(only) {
    0 <= only < weights.size and every at, weight in weights {
      weight == if at == only { 1 } else { 0 }
    }
  }

  at = try weights.find(1)
  if weights.count(weight => weight != 0) == 1 { at } else { none }
}

// Keeps the sums in registers while it visits every source, so that each byte is stored only once.
simd fn sum_blocks(edit bytes: [u8], width: Width, target: u32, weights: [u8], sources: [u32]) {
  require weights.size == sources.size
  proved require every source in sources { are_apart(source, target, width) }
  spec goal = Sum { bytes: old bytes, width, weights, sources }
  claim goal.is_stored(bytes, target, width)

  whole = width - width % lanes
  for at in 0..whole by lanes {
    invariant goal.is_stored(bytes, target, at)

    var sums = [u8(0); lanes]
    for term, weight in weights {
      invariant every k in 0..lanes { sums[k] == goal.partial(at + k, term) }

      prove are_apart(sources[term], target, width) and at + lanes <= width
      if weight == 0 { continue }
      start = sources[term] * width + at
      source = bytes[start..start + lanes]
      low = copy field.products[weight].low
      high = copy field.products[weight].high

      for k in 0..lanes {
        proof field.tables_multiply(weight, source[k])
        sums[k] ^= low[source[k] & 15] ^ high[source[k] >> 4]
      }
    }

    start = target * width + at
    edit out = bytes[start..start + lanes]
    for k in 0..lanes { out[k] = sums[k] }
  }

  for at in whole..width {
    // This carries on from where the vectors stopped.
    invariant goal.is_stored(bytes, target, at)

    var sum: u8 = 0
    for term, weight in weights {
      invariant sum == goal.partial(at, term)

      sum ^= field.products[weight].times(bytes[sources[term] * width + at])
    }

    bytes[target * width + at] = sum
  }
}
