import random
import regenerating { Code, Problem }
import ./helpers/encoded_collections {
  Encoded, any_encoded, noise, read_at, rebuild, shuffled, subsets, three_stripes,
}

fn expect_exact_repair(encoded: Encoded, lost: Int, available: [Int]) {
  repair = encoded.plan(lost, available)
  slivers = encoded.slivers(repair)
  expect rebuild(repair, slivers) == encoded.shares[lost]
  expect slivers.values().sum(sliver => sliver.size) == encoded.shares[lost].size
}

test "every set of helpers rebuilds every share, in every code of up to 7 libraries" {
  libraries = each(2..=7)
  for helpers in 1..libraries {
    for needed in 1..=helpers {
      code = Code.new(libraries, needed, helpers, block_size: 2)
      encoded = Encoded.new(code, noise(3 * code.data_blocks() - 1))
      for set in subsets(libraries, helpers) {
        for lost in 0..libraries {
          if not set.has(lost) { expect_exact_repair(encoded, lost, set) }
        }
      }
    }
  }
}

test "every size up to three stripes is repaired" {
  code = Code.new(5, 2, 3, block_size: 3)
  for size in 0..=45 {
    expect_exact_repair(Encoded.new(code, noise(size)), 3, [4, 0, 2])
  }
}

test "the collection survives losing every library in turn" (seed: u32) {
  var rng = random.new(seed)
  var encoded = any_encoded(edit rng)
  libraries = encoded.shares.size
  for lost in shuffled(edit rng, libraries) {
    original = replace(edit encoded.shares[lost], [])
    repair = encoded.plan(lost, shuffled(edit rng, libraries))
    slivers = encoded.slivers(repair)
    encoded.shares[lost] = rebuild(repair, slivers)
    expect encoded.shares[lost] == original
    expect slivers.values().sum(sliver => sliver.size) == original.size
  }

  expect encoded.restore(shuffled(edit rng, libraries)) == encoded.collection
}

test "the highest library numbers work" {
  encoded = Encoded.new(Code.new(256, 3, 5), noise(100))
  expect_exact_repair(encoded, 255, [254, 0, 128, 4, 77])
  expect_exact_repair(encoded, 1, [255, 254, 253, 252, 251])
}

test "slivers are still good after a helper is replaced" {
  encoded = three_stripes()
  var slivers = encoded.slivers(encoded.plan(4, [0, 1, 2]))
  slivers[3] = encoded.sliver(3, 4)
  expect rebuild(encoded.plan(4, [0, 2, 3]), slivers) == encoded.shares[4]
}

test "a sliver is only made by a library, for another" {
  expect three_stripes().sliver(2, 2) fails Problem.repeated_library(2)
  expect three_stripes().sliver(5, 2) fails Problem.no_such_library(5)
  expect three_stripes().sliver(2, -1) fails Problem.no_such_library(-1)
}

test "a helper notices that its own share is damaged or short" {
  good = three_stripes()
  for at in 0..good.manifest.share_size() {
    var bad = copy good
    bad.shares[3][at] ^= 0x01
    expect bad.sliver(3, 0) fails Problem.damaged_share(3)
    bad.shares[3].truncate(at)
    expect bad.sliver(3, 0) fails Problem.short_share(3)
  }
}

test "the newcomer notices a sliver that's damaged, short or meant for another library" {
  encoded = three_stripes()
  repair = encoded.plan(1, [4, 0, 3])
  helper = each(4, 0, 3)
  for at in 0..encoded.manifest.sliver_size() {
    var slivers = encoded.slivers(repair)
    slivers[helper][at] ^= 0x80
    expect rebuild(repair, slivers) fails Problem.damaged_sliver
    slivers[helper].truncate(at)
    expect rebuild(repair, slivers) fails Problem.short_sliver(helper)
  }

  var slivers = encoded.slivers(repair)
  slivers[helper] = encoded.sliver(helper, 2)
  expect rebuild(repair, slivers) fails Problem.damaged_sliver
}

data DiskError {}
data Disconnected {}

test "a helper's source and sink can each fail in their own way" {
  encoded = three_stripes()
  expect send_sliver(encoded, readable: 0, sendable: 100) fails DiskError {}
  expect send_sliver(encoded, readable: 100, sendable: 0) fails Disconnected {}
}

fn send_sliver(encoded: Encoded, readable: Int, sendable: Int) {
  regenerating.make_sliver(
    encoded.manifest,
    0,
    1,
    (at, edit into) => if at < readable {
      read_at(encoded.shares[0], at, edit into)
    } else {
      fail DiskError {}
    },
    bytes => if bytes.size > sendable { fail Disconnected {} },
  )
}
