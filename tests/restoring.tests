import random
import regenerating { Code, Problem }
import ./helpers/encoded_collections {
  Encoded, any_encoded, noise, read_at, shuffled, subsets, three_stripes,
}

test "every set of shares restores the collection, in every code of up to 7 libraries" {
  libraries = each(2..=7)
  for helpers in 1..libraries {
    for needed in 1..=helpers {
      code = Code.new(libraries, needed, helpers, block_size: 2)
      encoded = Encoded.new(code, noise(3 * code.data_blocks() - 1))
      for set in subsets(libraries, needed) { expect encoded.restore(set) == encoded.collection }
    }
  }
}

test "every size up to three stripes is restored" {
  code = Code.new(5, 2, 3, block_size: 3)
  for size in 0..=45 {
    expect Encoded.new(code, noise(size)).restore([4, 2]) == noise(size)
  }
}

test "any code restores from shares in any order" (seed: u32) {
  var rng = random.new(seed)
  encoded = any_encoded(edit rng)
  expect encoded.restore(shuffled(edit rng, encoded.manifest.code.libraries)) == encoded.collection
}

test "the highest library numbers work" {
  encoded = Encoded.new(Code.new(256, 3, 5), noise(100))
  expect encoded.restore([255, 128, 254]) == encoded.collection
}

test "each of 256 libraries can restore with its neighbors, and with distant libraries" {
  encoded = Encoded.new(Code.new(256, 3, 5), noise(100))
  step = each(1, 85)
  for first in 0..256 {
    expect encoded.restore([0, 1, 2].map(at => (first + at * step) % 256)) == encoded.collection
  }
}

test "spare shares aren't read" {
  var encoded = three_stripes()
  encoded.shares[0] = []
  expect encoded.restore([3, 1, 0]) == encoded.collection
}

test "a bad list of libraries is refused" {
  expect three_stripes().restore([]) fails Problem.too_few_shares(0, 2)
  expect three_stripes().restore([1]) fails Problem.too_few_shares(1, 2)
  expect three_stripes().restore([1, 1]) fails Problem.repeated_library(1)
  expect three_stripes().restore([1, 5]) fails Problem.no_such_library(5)
  expect three_stripes().restore([-1, 2]) fails Problem.no_such_library(-1)
}

test "a share with any byte damaged, or cut at any byte, is named" {
  good = three_stripes()
  for at in 0..good.manifest.share_size() {
    var bad = copy good
    bad.shares[3][at] ^= 0x10
    expect bad.restore([0, 3]) fails Problem.damaged_share(3)
    bad.shares[3].truncate(at)
    expect bad.restore([0, 3]) fails Problem.short_share(3)
  }
}

test "a mislabeled share is named" {
  var encoded = three_stripes()
  encoded.shares.swap(2, 4)
  expect encoded.restore([1, 2]) fails Problem.damaged_share(2)
}

test "a manifest with the wrong size or block size is noticed" {
  var longer = three_stripes(), wider = three_stripes()
  longer.manifest.size += 1
  expect longer.restore([1, 2]) fails Problem.wrong_manifest
  wider.manifest.code = Code.new(5, 2, 3, block_size: 4)
  expect wider.restore([1, 2]) fails Problem.wrong_manifest
}

data Offline { library: Int }

test "a source's failure reaches the caller" {
  encoded = three_stripes()
  expect regenerating.restore(
    encoded.manifest,
    [0, 4],
    (library, at, edit into) => {
      if library == 4 and at > 0 { fail Offline { library } }
      read_at(encoded.shares[library], at, edit into)
    },
    _ => {},
  ) fails Offline { library: 4 }
}
