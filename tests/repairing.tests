import random
import regenerating { Code, Problem }
import ./memory { Consortium, any_consortium, noise, read_at, rebuild, shuffled, subsets }

fn sample() -> Consortium { Consortium.new(Code.new(5, 2, 3, block_size: 3), noise(37)) }

fn expect_exact_repair(consortium: Consortium, lost: Int, available: [Int]) {
  repair = consortium.plan(lost, available)
  slivers = consortium.slivers(repair)
  expect rebuild(repair, slivers) == consortium.shares[lost]
  expect slivers.values().sum(sliver => sliver.size) == consortium.shares[lost].size
}

test "every set of helpers rebuilds every share, in every code of up to 7 libraries" {
  libraries = each(2..=7)
  for helpers in 1..libraries {
    for needed in 1..=helpers {
      code = Code.new(libraries, needed, helpers, block_size: 2)
      consortium = Consortium.new(code, noise(3 * code.data_blocks() - 1))
      for set in subsets(libraries, helpers) {
        for lost in 0..libraries {
          if not set.has(lost) { expect_exact_repair(consortium, lost, set) }
        }
      }
    }
  }
}

test "every size up to three stripes is repaired" {
  code = Code.new(5, 2, 3, block_size: 3)
  for size in 0..=45 {
    expect_exact_repair(Consortium.new(code, noise(size)), 3, [4, 0, 2])
  }
}

test "the collection survives losing every library in turn" (seed: u32) {
  var rng = random.new(seed)
  var consortium = any_consortium(edit rng)
  libraries = consortium.shares.size
  for lost in shuffled(edit rng, libraries) {
    original = replace(edit consortium.shares[lost], [])
    repair = consortium.plan(lost, shuffled(edit rng, libraries))
    slivers = consortium.slivers(repair)
    consortium.shares[lost] = rebuild(repair, slivers)
    expect consortium.shares[lost] == original
    expect slivers.values().sum(sliver => sliver.size) == original.size
  }

  expect consortium.restore(shuffled(edit rng, libraries)) == consortium.collection
}

test "the highest library numbers work" {
  consortium = Consortium.new(Code.new(256, 3, 5), noise(100))
  expect_exact_repair(consortium, 255, [254, 0, 128, 4, 77])
  expect_exact_repair(consortium, 1, [255, 254, 253, 252, 251])
}

test "slivers are still good after a helper is replaced" {
  consortium = sample()
  var slivers = consortium.slivers(consortium.plan(4, [0, 1, 2]))
  slivers[3] = consortium.sliver(3, 4)
  expect rebuild(consortium.plan(4, [0, 2, 3]), slivers) == consortium.shares[4]
}

test "a sliver is only made by a library, for another" {
  expect sample().sliver(2, 2) fails Problem.repeated_library(2)
  expect sample().sliver(5, 2) fails Problem.no_such_library(5)
  expect sample().sliver(2, -1) fails Problem.no_such_library(-1)
}

test "a helper notices that its own share is damaged or short" {
  good = sample()
  for at in 0..good.manifest.share_size() {
    var bad = copy good
    bad.shares[3][at] ^= 0x01
    expect bad.sliver(3, 0) fails Problem.damaged_share(3)
    bad.shares[3].truncate(at)
    expect bad.sliver(3, 0) fails Problem.short_share(3)
  }
}

test "the newcomer notices a sliver that's damaged, short or meant for another library" {
  consortium = sample()
  repair = consortium.plan(1, [4, 0, 3])
  helper = each(4, 0, 3)
  for at in 0..consortium.manifest.sliver_size() {
    var slivers = consortium.slivers(repair)
    slivers[helper][at] ^= 0x80
    expect rebuild(repair, slivers) fails Problem.damaged_sliver
    slivers[helper].truncate(at)
    expect rebuild(repair, slivers) fails Problem.short_sliver(helper)
  }

  var slivers = consortium.slivers(repair)
  slivers[helper] = consortium.sliver(helper, 2)
  expect rebuild(repair, slivers) fails Problem.damaged_sliver
}

data DiskError {}
data Disconnected {}

test "a helper's source and sink can each fail in their own way" {
  consortium = sample()
  expect send_sliver(consortium, readable: 0, sendable: 100) fails DiskError {}
  expect send_sliver(consortium, readable: 100, sendable: 0) fails Disconnected {}
}

fn send_sliver(consortium: Consortium, readable: Int, sendable: Int) {
  regenerating.make_sliver(
    consortium.manifest,
    0,
    1,
    (at, edit into) => if at < readable {
      read_at(consortium.shares[0], at, edit into)
    } else {
      fail DiskError {}
    },
    bytes => if bytes.size > sendable { fail Disconnected {} },
  )
}
