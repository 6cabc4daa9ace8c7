// The fixed buffer that a stream passes through, and the one hot loop, which sums its blocks.
import ./field

pub const max_width = 1 << 24

pub type Width = Int where 0 <= it <= max_width

// How many bytes are summed at once. Eight AVX2 registers hold that many, and four with AVX-512.
pub const lanes = 256

// Blocks of one width that lie end to end, and are named by their positions.
pub type Blocks { bytes: List<u8>, count: Size, width: Width }

pub fn Blocks.new(count: Size, width: Width) -> Blocks {
  Blocks { bytes: List.filled(count * width, u8(0)), count, width }
}

// Lays the blocks out again in the same memory, for a stream's last stripe. No bytes are moved.
pub fn Blocks.narrow(edit self, width: Width) {
  require width <= @width

  @width = width
}

// The bytes of `count` blocks in a row.
pub fn Blocks.span(self, first: Int, count: Int) -> edit [u8] {
  require 0 <= first <= first + count <= @count

  @bytes[first * @width..(first + count) * @width]
}

// Sets a block to the sum of the source blocks, each times its weight. The target can't be one of
// the sources.
pub fn Blocks.combine(edit self, target: u32, weights: [u8], sources: [u32]) {
  require weights.size == sources.size
  claim never allocates

  if only_source(weights) is some(at) {
    @bytes.copy_items(sources[at] * @width, target * @width, @width)
  } else {
    sum_blocks(edit @bytes, @width, target, weights, sources)
  }
}

// If the weights just pick out one source, returns its position.
fn only_source(weights: [u8]) -> Int? {
  at = try weights.find(1)
  if weights.count(weight => weight != 0) == 1 { at } else { none }
}

// Keeps the sums in registers while it visits every source, so that each byte is stored only once.
simd fn sum_blocks(edit bytes: [u8], width: Width, target: u32, weights: [u8], sources: [u32]) {
  require weights.size == sources.size

  whole = width - width % lanes
  for at in 0..whole by lanes {
    var sums = [u8(0); lanes]
    for term, weight in weights {
      if weight == 0 { continue }
      start = sources[term] * width + at
      source = bytes[start..start + lanes]
      low = copy field.products[weight].low
      high = copy field.products[weight].high
      for k in 0..lanes { sums[k] ^= low[source[k] & 15] ^ high[source[k] >> 4] }
    }

    start = target * width + at
    edit out = bytes[start..start + lanes]
    for k in 0..lanes { out[k] = sums[k] }
  }

  for at in whole..width {
    var sum: u8 = 0
    for term, weight in weights {
      sum ^= field.products[weight].times(bytes[sources[term] * width + at])
    }

    bytes[target * width + at] = sum
  }
}
