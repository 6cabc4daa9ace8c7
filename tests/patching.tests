import random
import regenerating { Code, Problem, Repair }
import ./helpers/encoded_collections { Encoded, noise, shuffled, three_stripes }
import ./helpers/archives { Archive, any_archive, five_stripe_archive }

// Each of these lists is refused, with its Problem.
fn bad_lists() -> List<(List<Int>, Problem)> {
  [
    ([4, 1], :stripe_out_of_order(1)),
    ([1, 1], :repeated_stripe(1)),
    ([5], :no_such_stripe(5)),
    ([-1], :no_such_stripe(-1)),
    ([0, 2, 0], :stripe_out_of_order(0)),
    ([0, Int.max_value()], :no_such_stripe(Int.max_value())),
  ]
}

fn any_stripes(edit rng: random.Rng, archive: Archive) -> List<Int> {
  count = archive.manifest.stripe_count()
  shuffled(edit rng, count).first_items(rng.between(0, count)).sorted()
}

// Some stripes' blocks of an ordinary sliver.
fn blocks_of(archive: Archive, helper: Int, lost: Int, stripes: [Int]) -> List<u8> {
  sliver = archive.original.sliver(helper, lost)
  size = archive.manifest.code.block_size
  stripes.flat_map(stripe => copy sliver[stripe * size..].first_items(size))
}

test "a helper sends just the listed stripes' blocks of its sliver, and reads no other stripe" {
  var archive = five_stripe_archive()
  archive.shares[3].bytes[0] ^= each(0, 1)
  for helper in [3, 4, 0, 5] {
    whole = archive.original.sliver(helper, 2)
    expect archive.patch_sliver(helper, 2, [1, 4]) == whole[256..512] + whole[1024..1112]
    expect not [0, 2, 3].any(stripe => archive.was_read_at(helper, stripe))
  }
}

test "a helper says whether its share or its ledger is at fault" {
  var archive = five_stripe_archive()
  archive.shares[3].bytes[4096] ^= 1
  expect archive.patch_sliver(3, 2, [1, 4]) fails Problem.damaged_stripe(library: 3, stripe: 4)
  archive.ledgers[3].bytes[20] ^= 1
  expect archive.patch_sliver(3, 2, [1, 4]) fails Problem.unsound_ledger(library: 3, stripe: 1)
  archive.shares[3].bytes.truncate(2000)
  expect archive.patch_sliver(3, 2, [1, 4]) fails Problem.damaged_stripe(library: 3, stripe: 1)
}

test "a helper refuses a bad list before it reads anything, and does nothing for an empty one" {
  var archive = five_stripe_archive()
  for (stripes, problem) in bad_lists() {
    expect archive.patch_sliver(3, 2, stripes) fails problem
    expect not archive.was_read(3)
  }

  expect archive.patch_sliver(3, 2, []) == []
  expect not archive.was_read(3)
}

test "a patch's sliver is only made by a library, for another" {
  var archive = five_stripe_archive()
  expect archive.patch_sliver(2, 2, [1]) fails Problem.repeated_library(2)
  expect archive.patch_sliver(6, 2, [1]) fails Problem.no_such_library(6)
  expect archive.patch_sliver(2, -1, []) fails Problem.no_such_library(-1)
}

test "a helper sends only good stripes' blocks, whatever has rotted" (seed: u32) {
  var rng = random.new(seed)
  var archive = any_archive(edit rng)
  stripes = any_stripes(edit rng, archive)
  for helper in 0..archive.shares.size {
    lost = (helper + rng.between(1, archive.shares.size - 1)) % archive.shares.size
    good =
      stripes.find_where(stripe => archive.plain_flaw(helper, stripe) is not none) else stripes.size
    if stripes.get(good) is some(bad) {
      problem: Problem = if archive.plain_flaw(helper, bad) == :damaged {
        :damaged_stripe(library: helper, stripe: bad)
      } else {
        :unsound_ledger(library: helper, stripe: bad)
      }

      expect archive.patch_sliver(helper, lost, stripes) fails problem
    } else {
      _ = archive.patch_sliver(helper, lost, stripes)
    }

    expect archive.written == blocks_of(archive, helper, lost, stripes[..good])
    for stripe in 0..archive.manifest.stripe_count() {
      expect archive.was_read_at(helper, stripe) == stripes.first_items(good + 1).has(stripe)
    }
  }
}

// Library 2's stripes 1 and 4 are damaged, and its helpers have sent their slivers.
fn ready_to_patch() -> (Archive, Repair) {
  var archive = five_stripe_archive()
  for at in [1500, 4447] { archive.shares[2].bytes[at] ^= 1 }
  repair = regenerating.plan_repair(archive.manifest, 2, [30, 90, none, 10, 20, 40])
  archive.send_slivers(repair, [1, 4])
  (archive, repair)
}

test "a patch mends its stripes in place, from slivers of just their size" {
  var (archive, repair) = ready_to_patch()
  expect repair.helpers == [3, 4, 0, 5]
  expect repair.helpers.all(helper => archive.slivers[helper].bytes.size == 344)
  archive.patch(repair, [1, 4])
  expect archive.patched == [(1024, 1024), (4096, 352)]
  expect archive.shares[2].bytes == archive.original.shares[2]
}

test "if a helper is replaced, only the new one has to make a sliver" {
  var (archive, _) = ready_to_patch()
  repair = regenerating.plan_repair(archive.manifest, 2, [30, 90, none, none, 20, 40])
  expect repair.helpers == [4, 0, 5, 1]
  archive.slivers[1].bytes = archive.patch_sliver(1, 2, [1, 4])
  archive.patch(repair, [1, 4])
  expect archive.shares[2].bytes == archive.original.shares[2]
}

test "a patch stops at a stripe whose sliver is wrong, and writes none of it" {
  var (archive, repair) = ready_to_patch()
  archive.slivers[0].bytes[343] ^= 1
  expect archive.patch(repair, [1, 4]) fails Problem.wrong_patch_sliver(stripe: 4)
  expect archive.patched == [(1024, 1024)]
}

test "a sliver for other stripes or another library is wrong" {
  var (archive, repair) = ready_to_patch()
  (lost, first) = each((2, 0), (1, 1))
  archive.slivers[5].bytes = archive.patch_sliver(5, lost, [first, 4])
  expect archive.patch(repair, [1, 4]) fails Problem.wrong_patch_sliver(stripe: 1)
  expect archive.patched == []
}

test "a short sliver names its helper and the stripe" {
  var (archive, repair) = ready_to_patch()
  archive.slivers[5].bytes.truncate(each(256, 343))
  expect archive.patch(repair, [1, 4]) fails Problem.short_patch_sliver(helper: 5, stripe: 4)
  expect archive.patched == [(1024, 1024)]
}

test "a patch writes nothing that its own ledger can't confirm" {
  var (archive, repair) = ready_to_patch()
  archive.ledgers[2].bytes = each(List<u8>(), archive.original_ledgers[3])
  expect archive.patch(repair, [1, 4]) fails Problem.unsound_ledger(library: 2, stripe: 1)
  expect archive.patched == []
}

test "with empty slivers, a patch names its first helper, unless its own ledger is at fault" {
  var archive = five_stripe_archive()
  repair = regenerating.plan_repair(archive.manifest, 2, [0, 0, 0, 0, 0, 0])
  expect repair.helpers == [0, 1, 3, 4]
  short = Problem.short_patch_sliver(helper: 0, stripe: 1)
  expect archive.patch(repair, [1]) fails short
  expect "{short}" == "library 0's sliver ends early, at stripe 1"
  expect archive.patched == []

  archive.ledgers[2].bytes[25] ^= 1
  unsound = Problem.unsound_ledger(library: 2, stripe: 1)
  expect archive.patch(repair, [1]) fails unsound
  expect "{unsound}" == "library 2's ledger can't check stripe 1"
  expect archive.patched == [] and archive.slivers.all(sliver => sliver.asked == [])
}

test "a patch refuses a bad list before it reads anything, and does nothing for an empty one" {
  var (archive, repair) = ready_to_patch()
  for (stripes, problem) in bad_lists() {
    expect archive.patch(repair, stripes) fails problem
    expect not archive.was_read(2) and archive.slivers.all(sliver => sliver.asked == [])
  }

  archive.patch(repair, [])
  expect not archive.was_read(2) and archive.slivers.all(sliver => sliver.asked == [])
  expect archive.patched == []
}

test "a share that's cut at any byte is mended by an audit and a patch" {
  var archive = Archive.new(three_stripes())
  archive.shares[4].bytes.truncate(each(0..24))
  stripes = archive.audit(4).0.map(((stripe, _)) => stripe)
  repair = archive.original.plan(4, [3, 0, 2])
  archive.send_slivers(repair, stripes)
  archive.patch(repair, stripes)
  expect archive.audit(4) == ([], true)
}

test "a patch mends each stripe up to the first that it can't confirm" (seed: u32) {
  var rng = random.new(seed)
  var archive = any_archive(edit rng)
  stripes = any_stripes(edit rng, archive)
  libraries = shuffled(edit rng, archive.shares.size)
  repair = archive.original.plan(libraries[0], libraries[1..])
  for helper in repair.helpers {
    archive.slivers[helper].bytes = blocks_of(archive, helper, repair.lost, stripes)
  }

  sent = archive.slivers.map(sliver => sliver.bytes)
  helper = repair.helpers[rng.below(repair.helpers.size)]
  if rng.chance(0.5) {
    archive.slivers[helper].rot(edit rng, sent[repair.helpers[0]])
  }

  var expected = List<(Int, Int)>(), problem: Problem? = none, at = 0
  for stripe in stripes {
    (from, to) = archive.bounds(stripe)
    end = at + (to - from) / repair.helpers.size
    if not archive.is_sound(repair.lost, stripe) {
      problem = :unsound_ledger(library: repair.lost, stripe: stripe)
    } else if archive.slivers[helper].whole(at, end) is some(block) {
      if block != sent[helper][at..end] { problem = :wrong_patch_sliver(stripe: stripe) }
    } else {
      problem = :short_patch_sliver(helper: helper, stripe: stripe)
    }

    if problem is not none { break }
    expected.push((from, to - from))
    at = end
  }

  var found: Problem? = none
  archive.patch(repair, stripes) catch e { found = e }
  expect found == problem and archive.patched == expected
  if problem is none {
    expect archive.slivers.sum(sliver => sliver.position) == expected.sum(((_, size)) => size)
  }
}
