import random
import regenerating { Problem }
import ./memory { shuffled }
import ./rot { Archive, any_archive, sample }

// Each of these lists is refused, with its Problem.
fn bad_lists() -> List<(List<Int>, Problem)> {
  [
    ([4, 1], :stripe_out_of_order(1)),
    ([1, 1], :repeated_stripe(1)),
    ([5], :no_such_stripe(5)),
    ([-1], :no_such_stripe(-1)),
    ([0, 2, 0], :stripe_out_of_order(0)),
    ([0, Int.max_value()], :no_such_stripe(Int.max_value())),
  ]
}

fn any_stripes(edit rng: random.Rng, archive: Archive) -> List<Int> {
  count = archive.manifest.stripe_count()
  shuffled(edit rng, count).first_items(rng.between(0, count)).sorted()
}

// Some stripes' blocks of an ordinary sliver.
fn blocks_of(archive: Archive, helper: Int, lost: Int, stripes: [Int]) -> List<u8> {
  sliver = archive.original.sliver(helper, lost)
  size = archive.manifest.code.block_size
  stripes.flat_map(stripe => copy sliver[stripe * size..].first_items(size))
}

test "a helper sends just the listed stripes' blocks of its sliver, and reads no other stripe" {
  var archive = sample()
  archive.shares[3].bytes[0] ^= each(0, 1)
  for helper in [3, 4, 0, 5] {
    whole = archive.original.sliver(helper, 2)
    expect archive.patch_sliver(helper, 2, [1, 4]) == whole[256..512] + whole[1024..1112]
    expect not [0, 2, 3].any(stripe => archive.was_read_at(helper, stripe))
  }
}

test "a helper says whether its share or its ledger is at fault" {
  var archive = sample()
  archive.shares[3].bytes[4096] ^= 1
  expect archive.patch_sliver(3, 2, [1, 4]) fails Problem.damaged_stripe(library: 3, stripe: 4)
  archive.ledgers[3].bytes[20] ^= 1
  expect archive.patch_sliver(3, 2, [1, 4]) fails Problem.unsound_ledger(library: 3, stripe: 1)
  archive.shares[3].bytes.truncate(2000)
  expect archive.patch_sliver(3, 2, [1, 4]) fails Problem.damaged_stripe(library: 3, stripe: 1)
}

test "a helper refuses a bad list before it reads anything, and does nothing for an empty one" {
  var archive = sample()
  for (stripes, problem) in bad_lists() {
    expect archive.patch_sliver(3, 2, stripes) fails problem
    expect not archive.was_read(3)
  }

  expect archive.patch_sliver(3, 2, []) == []
  expect not archive.was_read(3)
}

test "a patch's sliver is only made by a library, for another" {
  var archive = sample()
  expect archive.patch_sliver(2, 2, [1]) fails Problem.repeated_library(2)
  expect archive.patch_sliver(6, 2, [1]) fails Problem.no_such_library(6)
  expect archive.patch_sliver(2, -1, []) fails Problem.no_such_library(-1)
}

test "a helper sends only good stripes' blocks, whatever has rotted" (seed: u32) {
  var rng = random.new(seed)
  var archive = any_archive(edit rng)
  stripes = any_stripes(edit rng, archive)
  for helper in 0..archive.shares.size {
    lost = (helper + rng.between(1, archive.shares.size - 1)) % archive.shares.size
    good =
      stripes.find_where(stripe => archive.plain_flaw(helper, stripe) is not none) else stripes.size
    if stripes.get(good) is some(bad) {
      problem: Problem = if archive.plain_flaw(helper, bad) == :damaged {
        :damaged_stripe(library: helper, stripe: bad)
      } else {
        :unsound_ledger(library: helper, stripe: bad)
      }

      expect archive.patch_sliver(helper, lost, stripes) fails problem
    } else {
      _ = archive.patch_sliver(helper, lost, stripes)
    }

    expect archive.written == blocks_of(archive, helper, lost, stripes[..good])
    for stripe in 0..archive.manifest.stripe_count() {
      expect archive.was_read_at(helper, stripe) == stripes.first_items(good + 1).has(stripe)
    }
  }
}
