// A helper and a newcomer may run different versions, so a change to these bytes is a change of
// format.
import random
import regenerating { Code }
import ./memory { Consortium, any_consortium, noise, rebuild, shuffled }
import ./plain

// Tries each side alone, so that a change to both can't cancel out.
fn expect_plain_slivers(consortium: Consortium, lost: Int, available: [Int]) {
  code = consortium.manifest.code
  repair = consortium.plan(lost, available)
  var slivers = Map<Int, List<u8>>()
  for helper in repair.helpers {
    slivers[helper] =
      plain.sliver(code.needed, code.helpers, code.block_size, helper, lost, consortium.collection)
    expect consortium.sliver(helper, lost) == slivers[helper]
    expect slivers[helper].size == consortium.manifest.sliver_size()
  }

  expect rebuild(repair, slivers) == consortium.shares[lost]
}

test "a small collection has the slivers that were worked out by hand" {
  // The shares are [1, 2], [2, 4], [7, 14] and [4, 8], and library 3 has the weights [2, 3].
  consortium = Consortium.new(Code.new(4, 2, 2), [1, 2, 4])
  expect [0, 1, 2].map(helper => consortium.sliver(helper, 3)) == [[2 ^ 6], [4 ^ 12], [14 ^ 18]]
}

test "every size up to three stripes has the plain version's slivers" {
  code = Code.new(5, 2, 3, block_size: 3)
  for size in 0..=45 {
    expect_plain_slivers(Consortium.new(code, noise(size)), 3, [4, 0, 2])
  }
}

test "any code has the plain version's slivers" (seed: u32) {
  var rng = random.new(seed)
  consortium = any_consortium(edit rng)
  libraries = shuffled(edit rng, consortium.shares.size)
  expect_plain_slivers(consortium, libraries[0], libraries[1..])
}

test "each of 256 libraries sends and takes the plain version's slivers" {
  consortium = Consortium.new(Code.new(256, 2, 3, block_size: 2), noise(13))
  for lost in 0..256 {
    expect_plain_slivers(consortium, lost, [1, 77, 255].map(step => (lost + step) % 256))
  }
}
