// How a stream is cut into stripes, as docs/format.md has it. This is only for claims.
import ./blocks { Blocks }
import ./vectors { entry, section }

// A stream as one vector of `count` bytes for each matrix. A stripe is `count` blocks, and the last
// one has the narrowest blocks that hold what's left, and is padded with zeros.
pub spec fn sections(bytes: [u8], count: Int, block_size: Int) -> [List<u8>] {
  opaque

  require count > 0, block_size > 0
  decreases bytes.size
  claim bytes.size <= result.size * count < bytes.size + count
  claim every vector in result { vector.size == count }

  if bytes.is_empty() { return [] }
  size = min(bytes.size, count * block_size)
  stripe_sections(bytes[..size], count) + sections(bytes[size..], count, block_size)
}

spec fn stripe_sections(stripe: [u8], count: Int) -> [List<u8>] {
  opaque

  require count > 0
  claim stripe.size <= result.size * count < stripe.size + count
  claim every at, vector in result { vector == section(stripe, count, result.size, at) }

  width = (stripe.size + count - 1) / count
  range_list(0, width).map(at => section(stripe, count, width, at))
}

// One stripe of a list, in which all but the last have `size` items.
pub spec fn stripe_of<T: Exact>(items: [T], size: Int, stripe: Int) -> [T] {
  require size > 0

  items[min(max(stripe, 0) * size, items.size)..].first_items(size)
}

// A stripe holds the same matrices alone as it does in its stream.
pub proof fn stands_alone(bytes: [u8], count: Int, block_size: Int, stripe: Int) {
  require count > 0, block_size > 0, stripe >= 0
  decreases stripe
  claim sections(stripe_of(bytes, count * block_size, stripe), count, block_size)
    == stripe_of(sections(bytes, count, block_size), block_size, stripe)

  if bytes.is_empty() { return }
  size = min(bytes.size, count * block_size)
  (first, rest) =
    (stripe_sections(bytes[..size], count), sections(bytes[size..], count, block_size))
  prove first.size <= block_size and (first.size == block_size or rest.is_empty())
  if stripe == 0 { return }

  stands_alone(bytes[size..], count, block_size, stripe - 1)
}

// If a stream needs no padding, nor does any of its stripes.
pub proof fn has_whole_vectors(
  bytes: [u8],
  count: Int,
  block_size: Int,
  stripe: Int,
  vectors: Int,
) {
  spec left = vectors - min(stripe * block_size, vectors)

  require count > 0, block_size > 0, stripe >= 0, bytes.size == vectors * count

  claim stripe_of(bytes, count * block_size, stripe).size == min(left, block_size) * count
}

proof fn appends(bytes: [u8], stripe: [u8], count: Int, block_size: Int, stripes: Int) {
  require count > 0, block_size > 0, stripes >= 0
  require bytes.size == stripes * (count * block_size), 0 < stripe.size <= count * block_size
  decreases stripes
  claim sections(bytes + stripe, count, block_size)
    == sections(bytes, count, block_size) + stripe_sections(stripe, count)

  if stripes == 0 { return }

  size = count * block_size
  appends(bytes[size..], stripe, count, block_size, stripes - 1)
}

// A stream that held `done` matrices in whole stripes has gained some of a buffer's blocks. If it
// gained less than all of them, the rest is padding.
pub proof fn adds_stripe(
  before: [u8],
  stripe: [u8],
  blocks: Blocks,
  first: Int,
  count: Int,
  block_size: Int,
  done: Int,
) {
  spec width = blocks.width

  require 0 <= first, 0 < count, first + count <= blocks.count, 0 < width <= block_size
  require done >= 0, done % block_size == 0, before.size == done * count
  require (width - 1) * count < stripe.size <= width * count
  require every at in 0..count * width {
    entry(blocks.bytes, first * width + at) == entry(stripe, at)
  }

  spec after = sections(before + stripe, count, block_size)
  claim after.size == done + width and sections(before, count, block_size) == after[..done]
  claim every matrix in done..done + width {
    after[matrix] == blocks.section(matrix - done)[first..first + count]
  }

  appends(before, stripe, count, block_size, done / block_size)
}

// Streams that hold the same matrices differ only in how much of the padding they have.
pub proof fn same_sections(a: [u8], b: [u8], count: Int, block_size: Int) {
  require count > 0, block_size > 0, a.size <= b.size
  require sections(a, count, block_size) == sections(b, count, block_size)
  decreases a.size
  claim a == b[..a.size]

  if a.is_empty() { return }
  (a_size, b_size) = (min(a.size, count * block_size), min(b.size, count * block_size))
  same_stripe(a[..a_size], b[..b_size], count)
  same_sections(a[a_size..], b[b_size..], count, block_size)
}

proof fn same_stripe(a: [u8], b: [u8], count: Int) {
  require count > 0, a.size <= b.size, stripe_sections(a, count) == stripe_sections(b, count)
  claim a == b[..a.size]

  width = stripe_sections(a, count).size
  prove every at in 0..a.size { a[at] == b[at] } by {
    prove stripe_sections(a, count)[at % width][at / width] == a[at]
  }
}
