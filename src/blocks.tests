import random

// Checks every byte of the buffer, so a write outside the target is caught too.
fn expect_plain_sum(width: Width, weights: [u8], seed: Int) {
  var rng = random.new(seed), blocks = Blocks.new(weights.size + 1, width)
  blocks.bytes = rng.bytes(blocks.bytes.size)
  var order = List.filled_by(weights.size + 1, at => u32(at))
  rng.shuffle(edit order)
  (target, sources) = (order[0], order[1..])

  var expected = copy blocks.bytes
  for at in 0..width {
    var sum: u8 = 0
    for term, source in sources {
      sum ^= field.multiply(weights[term], blocks.span(source, 1)[at])
    }

    expected[target * width + at] = sum
  }

  blocks.combine(target, weights, sources)
  expect blocks.bytes == expected
}

test "blocks are summed at widths on each side of a whole vector" {
  width = each(0, 1, 255, 256, 257, 512, 700)
  cases: List<List<u8>> = [[], [0, 0], [1], [0, 1, 0], [0, 7], [1, 1], [1, 0, 200], [255, 16, 15]]
  for seed, weights in cases { expect_plain_sum(width, weights, seed) }
}

test "any weights give the plain sum" (weights: [u8; 5], width: u16, seed: u32) {
  expect_plain_sum(width % 600, weights, seed)
}

test "narrowed blocks lie end to end" {
  var blocks = Blocks.new(3, 4)
  blocks.span(0, 3).copy_from("abcdefghijkl")
  blocks.narrow(2)
  expect blocks.span(1, 2) == "cdef".bytes
}
