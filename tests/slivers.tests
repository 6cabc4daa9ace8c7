// A helper and a newcomer may run different versions, so a change to these bytes is a change of
// format.
import random
import regenerating { Code }
import ./helpers/encoded_collections { Encoded, any_encoded, noise, rebuild, shuffled }
import ./helpers/plain_format

// Tries each side alone, so that a change to both can't cancel out.
fn expect_plain_slivers(encoded: Encoded, lost: Int, available: [Int]) {
  code = encoded.manifest.code
  repair = encoded.plan(lost, available)
  var slivers = Map<Int, List<u8>>()
  for helper in repair.helpers {
    slivers[helper] = plain_format.sliver(
      code.needed, code.helpers, code.block_size, helper, lost, encoded.collection,
    )
    expect encoded.sliver(helper, lost) == slivers[helper]
    expect slivers[helper].size == encoded.manifest.sliver_size()
  }

  expect rebuild(repair, slivers) == encoded.shares[lost]
}

test "a small collection has the slivers that were worked out by hand" {
  // The shares are [1, 2], [2, 4], [7, 14] and [4, 8], and library 3 has the weights [2, 3].
  encoded = Encoded.new(Code.new(4, 2, 2), [1, 2, 4])
  expect [0, 1, 2].map(helper => encoded.sliver(helper, 3)) == [[2 ^ 6], [4 ^ 12], [14 ^ 18]]
}

test "every size up to three stripes has the plain version's slivers" {
  code = Code.new(5, 2, 3, block_size: 3)
  for size in 0..=45 {
    expect_plain_slivers(Encoded.new(code, noise(size)), 3, [4, 0, 2])
  }
}

test "any code has the plain version's slivers" (seed: u32) {
  var rng = random.new(seed)
  encoded = any_encoded(edit rng)
  libraries = shuffled(edit rng, encoded.shares.size)
  expect_plain_slivers(encoded, libraries[0], libraries[1..])
}

test "each of 256 libraries sends and takes the plain version's slivers" {
  encoded = Encoded.new(Code.new(256, 2, 3, block_size: 2), noise(13))
  for lost in 0..256 {
    expect_plain_slivers(encoded, lost, [1, 77, 255].map(step => (lost + step) % 256))
  }
}
