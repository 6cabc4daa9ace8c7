import random
import system { FakeLog, FakeStdout }
import unix
import ../src/ledger as ledgers
import ../tests/helpers/encoded_collections { Encoded, five_stripes }
import ../tests/helpers/archives { Archive, any_archive, five_stripe_archive }

const same_costs: List<Int?> = [0, 0, 0, 0, 0, 0]

fn Consortium.of(archive: Archive) -> Consortium {
  Consortium {
    manifest: archive.manifest,
    shares: archive.shares.map(file => file.bytes),
    ledgers: archive.ledgers.map(file => file.bytes),
  }
}

// A library's share and its ledger.
fn Consortium.files(self, library: Int) -> (List<u8>, List<u8>) {
  (@shares[library], @ledgers[library])
}

// Seals one of the five stripes as it now is, as an unfinished ledger may if its share changed.
fn Consortium.vouch_for(edit self, library: Int, stripe: Int) {
  bytes = @shares[library][1024 * stripe..].first_items(1024)
  fingerprint = ledgers.Fingerprint.of(bytes)
  part = ledgers.Owner.new(@manifest, library).part(stripe, fingerprint)
  @ledgers[library][20 * stripe..20 * stripe + 20].copy_from(part)
}

test "the program mends its flipped bit" {
  var stdout = FakeStdout.new()
  code = with Console = edit stdout, Log = FakeLog.new(), Process = unix.FakeProcess.new() {
    main()
  }

  expect code == 0
  expect stdout.out.utf8_lossy() == "Library 4 is mended, after downloading 12 bytes.\n"
}

test "with no damage, nothing is downloaded or changed" {
  first = Consortium.of(five_stripe_archive())
  var consortium = copy first
  consortium.mend(2, same_costs)
  expect consortium == first
}

test "a damaged stripe is mended by downloading just its size" {
  first = Consortium.of(five_stripe_archive())
  var consortium = copy first
  consortium.shares[2][1220] ^= 1
  consortium.mend(2, same_costs)
  expect consortium == Consortium { ..first, downloaded: 1024 }
}

test "a ledger that has rotted is made again, with no download" {
  first = Consortium.of(five_stripe_archive())
  var consortium = copy first
  consortium.ledgers[2][25] ^= 1
  consortium.mend(2, same_costs)
  expect consortium == first
}

test "a damaged share with an empty ledger is rebuilt" {
  first = Consortium.of(five_stripe_archive())
  var consortium = copy first
  consortium.shares[2][1220] ^= 1
  consortium.ledgers[2].clear()
  consortium.mend(2, same_costs)
  expect consortium == Consortium { ..first, downloaded: 4448 }
}

test "a share is rebuilt if its patches leave damage that the ledger can't see" {
  first = Consortium.of(five_stripe_archive())
  var consortium = copy first
  for at in [5, 1220] { consortium.shares[2][at] ^= 1 }
  consortium.ledgers[2][5] ^= 1
  consortium.mend(2, same_costs)
  expect consortium == Consortium { ..first, downloaded: 1024 + 4448 }
}

test "a rebuild passes over a helper whose share is bad, and keeps the other slivers" {
  first = Consortium.of(five_stripe_archive())
  var consortium = copy first
  (consortium.shares[2], consortium.ledgers[2]) = (first.shares[1], [])
  if each(false, true) { consortium.shares[3][5] ^= 1 } else { consortium.shares[3].truncate(9) }
  consortium.mend(2, same_costs)
  expect consortium.files(2) == first.files(2) and consortium.downloaded == 4448
}

test "a ledger that vouches for damage doesn't hide it" {
  first = Consortium.of(five_stripe_archive())
  var consortium = copy first
  consortium.shares[2][1220] ^= 1
  consortium.vouch_for(2, stripe: 1)
  consortium.mend(2, same_costs)
  expect consortium == Consortium { ..first, downloaded: 4448 }
}

test "extra bytes after the share and the ledger are cut off" {
  first = Consortium.of(five_stripe_archive())
  var consortium = copy first
  consortium.shares[2].extend("extra")
  consortium.ledgers[2].extend("extra")
  consortium.mend(2, same_costs)
  expect consortium == first
}

test "if the damage can't be mended, it fails and changes nothing" {
  var before = Consortium.of(five_stripe_archive())
  for library in 0..4 { before.shares[library][5] ^= 1 }
  var consortium = copy before
  expect consortium.mend(2, same_costs) fails Problem.too_few_helpers(available: 3, needed: 4)
  expect consortium.shares == before.shares and consortium.ledgers == before.ledgers
}

test "two stripes are patched though no one set of helpers has both" {
  first = Consortium.of(five_stripe_archive())
  var consortium = copy first
  for (library, at) in [(5, 5), (5, 1029), (0, 5), (1, 1029)] {
    consortium.shares[library][at] ^= 1
  }

  consortium.mend(5, same_costs)
  expect consortium.files(5) == first.files(5) and consortium.downloaded == 2048
}

test "a lost share is patched by its ledger, though too few shares are healthy to rebuild it" {
  first = Consortium.of(five_stripe_archive())
  var consortium = copy first
  consortium.shares[2].clear()
  for (library, at) in [(0, 5), (1, 1029)] { consortium.shares[library][at] ^= 1 }
  consortium.mend(2, same_costs)
  expect consortium.files(2) == first.files(2) and consortium.downloaded == 4448
}

test "with the wrong number of costs, it fails, and downloads and changes nothing" {
  var before = Consortium.of(five_stripe_archive())
  before.shares[2][1220] ^= 1
  var consortium = copy before
  expect consortium.mend(2, same_costs[..5]) fails Problem.wrong_cost_count(given: 5, libraries: 6)
  expect "{Problem.wrong_cost_count(5, 6)}" == "there are 5 costs for 6 libraries"
  expect consortium == before
}

// Stripes 1 to 4 of share 2 are damaged, and its ledger can't confirm stripe 1.
fn cut_with_a_rotted_ledger() -> Consortium {
  var consortium = Consortium.of(five_stripe_archive())
  consortium.shares[2].truncate(1500)
  consortium.ledgers[2][25] ^= 1
  consortium
}

test "a share that's cut is mended though its ledger can't confirm the first missing stripe" {
  var consortium = cut_with_a_rotted_ledger()
  consortium.mend(2, same_costs)
  expect consortium
    == Consortium { ..Consortium.of(five_stripe_archive()), downloaded: 2400 + 4448 }
}

test "the other stripes are patched even if the share can't be rebuilt" {
  var consortium = cut_with_a_rotted_ledger()
  for library in [0, 1] { consortium.shares[library][5] ^= 1 }
  expect consortium.mend(2, same_costs) fails Problem.too_few_helpers(available: 3, needed: 4)
  expect consortium.shares[2].size == 4448
  expect consortium.shares[2][2048..] == five_stripes().shares[2][2048..]
}

test "a library that has lost its share and its ledger downloads one share's worth" {
  first = Consortium.of(five_stripe_archive())
  var consortium = copy first
  (consortium.shares[2], consortium.ledgers[2]) = ([], [])
  consortium.mend(2, same_costs)
  expect consortium == Consortium { ..first, downloaded: 4448 }
}

test "a helper whose sliver is wrong is replaced, for the price of one more block" {
  first = Consortium.of(five_stripe_archive())
  var consortium = copy first
  helper = each(0, 1, 3, 4)

  // Library 2 is only sent the third block of a helper's stripe, so the damage has to be there.
  for (library, at) in [(helper, 1600), (2, 1220), (2, 4447)] {
    consortium.shares[library][at] ^= 1
  }

  consortium.vouch_for(helper, stripe: 1)
  consortium.mend(2, same_costs)
  expect consortium.files(2) == first.files(2) and consortium.downloaded == 1024 + 256 + 352
}

test "a stripe that's wrong with any helpers doesn't stop the mending" {
  first = Consortium.of(five_stripe_archive())
  var consortium = copy first
  consortium.shares[2][1220] ^= 1
  consortium.vouch_for(2, stripe: 1)
  for at in [1221, 4447] { consortium.shares[2][at] ^= 1 }
  consortium.mend(2, same_costs)
  expect consortium == Consortium { ..first, downloaded: 1024 + 256 + 352 + 4448 }
}

test "with no helper to spare, a lost share and a flipped bit are both mended" {
  code = Code.new(5, 3, 4, block_size: 256)
  first = Consortium.of(Archive.new(Encoded.new(code, five_stripes().collection)))
  var consortium = copy first
  consortium.shares[4].clear()
  if each(false, true) { consortium.ledgers[4].clear() }
  consortium.shares[0][5] ^= 1
  consortium.mend_all(same_costs[..5])
  expect consortium.shares == first.shares and consortium.ledgers == first.ledgers
  expect consortium.manifest == first.manifest
  for library in [0, 4] { expect consortium.audit(library) == :healthy }
}

test "a library that's mended helps one that was stuck" {
  first = Consortium.of(five_stripe_archive())
  var consortium = copy first
  (consortium.shares[0], consortium.ledgers[0]) = ([], [])
  for (library, at) in [(1, 5), (2, 1029)] { consortium.shares[library][at] ^= 1 }
  consortium.mend_all(same_costs)
  expect consortium == Consortium { ..first, downloaded: 2 * 1024 + 4448 }
}

test "three libraries that have lost everything are only mended by the last resort" {
  first = Consortium.of(five_stripe_archive())
  var consortium = copy first
  for library in 0..3 {
    (consortium.shares[library], consortium.ledgers[library]) = ([], [])
  }

  expect consortium.mend(0, same_costs) fails Problem.too_few_helpers(available: 3, needed: 4)
  expect "{Problem.too_few_helpers(3, 4)}" == "a repair needs 4 helpers, and has 3"

  consortium.mend_all(same_costs)
  expect consortium.shares == first.shares and consortium.ledgers == first.ledgers
}

test "the last resort prefers healthy shares to one whose ledger vouches for damage" {
  first = Consortium.of(five_stripe_archive())
  var consortium = copy first
  consortium.shares[0][1220] ^= 1
  consortium.vouch_for(0, stripe: 1)
  consortium.mend_all([none, none, none, none, none, none])
  expect consortium == first
}

test "the last resort changes nothing if a stripe has too few good copies" {
  var before = Consortium.of(five_stripe_archive())
  for library in 0..4 { before.shares[library][5] ^= 1 }
  var consortium = copy before
  expect consortium.mend_all(same_costs) fails Problem.too_few_copies(stripe: 0, good: 2, needed: 3)
  expect consortium.shares == before.shares and consortium.ledgers == before.ledgers
}

// These files have no bad sectors, so the archive's copy of them mustn't either.
fn any_rot(edit rng: random.Rng) -> Archive {
  var archive = any_archive(edit rng)
  for edit file in archive.shares { file.bad_sector = (0, 0) }
  for edit file in archive.ledgers { file.bad_sector = (0, 0) }
  archive
}

fn any_costs(edit rng: random.Rng, archive: Archive) -> List<Int?> {
  archive.shares.map(_ => if rng.chance(0.9) { rng.below(3) } else { none })
}

fn first_files(archive: Archive, library: Int) -> (List<u8>, List<u8>) {
  (archive.original.shares[library], archive.original_ledgers[library])
}

test "whatever has rotted, it ends with the share and ledger as first made, or fails" (seed: u32) {
  var rng = random.new(seed)
  archive = any_rot(edit rng)
  costs = any_costs(edit rng, archive)
  for library in 0..costs.size {
    var consortium = Consortium.of(archive)
    consortium.mend(library, costs) catch _ { continue }
    expect consortium.files(library) == first_files(archive, library)
  }
}

// Where each stripe of a share starts and ends, if it isn't as first encoded, and whether a patch
// can mend it. This compares bytes, and uses no checksum.
fn damage_at(archive: Archive, library: Int, costs: [Int?]) -> List<(Int, Int, Bool)> {
  var damage = List<(Int, Int, Bool)>()
  for stripe in 0..archive.manifest.stripe_count() {
    (from, to) = archive.bounds(stripe)
    if archive.shares[library].bytes.slice(from, to) is some(bytes)
        and bytes == archive.original.shares[library][from..to] {
      continue
    }

    var helpers = 0
    for other, cost in costs {
      if cost is not none and archive.plain_flaw(other, stripe) is none { helpers += 1 }
    }

    can_patch = archive.is_sound(library, stripe) and helpers >= archive.manifest.code.helpers
    damage.push((from, to, can_patch))
  }

  damage
}

test "if patches can mend a share, they do, and download just its damaged stripes" (seed: u32) {
  var rng = random.new(seed)
  archive = any_rot(edit rng)
  costs = any_costs(edit rng, archive)
  for library in 0..costs.size {
    damage = damage_at(archive, library, costs)
    if not damage.all(((_, _, can_patch)) => can_patch) { continue }

    var consortium = Consortium.of(archive)
    consortium.mend(library, costs)
    expect consortium.files(library) == first_files(archive, library)
    expect consortium.downloaded == damage.sum(((from, to, _)) => to - from)
  }
}

test "it patches every stripe that it can, and only fails if it can't rebuild either" (seed: u32) {
  var rng = random.new(seed)
  archive = any_rot(edit rng)
  costs = any_costs(edit rng, archive)
  originals = archive.original.shares
  var healthy = 0
  for other, cost in costs {
    if cost is not none and archive.plain_audit(other).1 { healthy += 1 }
  }

  for library in 0..costs.size {
    var expected = Consortium.of(archive)
    edit share = expected.shares[library]
    for (from, to, can_patch) in damage_at(archive, library, costs) {
      if not can_patch { continue }
      share.grow_to(to, 0)
      share[from..to].copy_from(originals[library][from..to])
    }

    var consortium = Consortium.of(archive)
    if share.starts_with(originals[library]) or healthy >= archive.manifest.code.helpers {
      (expected.shares[library], expected.ledgers[library]) = first_files(archive, library)
      consortium.mend(library, costs)
    } else {
      expect consortium.mend(library, costs) fails Problem.too_few_helpers(_, _)
    }

    expect consortium.shares == expected.shares and consortium.ledgers == expected.ledgers
  }
}

test "every library is mended if each stripe has enough good copies" (seed: u32) {
  var rng = random.new(seed)
  var archive = any_rot(edit rng)
  costs = any_costs(edit rng, archive)
  var consortium = Consortium.of(archive)

  // A share that matches can have its ledger made again.
  for library in 0..costs.size {
    if archive.plain_audit(library).1 {
      archive.ledgers[library].bytes = archive.original_ledgers[library]
    }
  }

  var is_recoverable = true
  for stripe in 0..archive.manifest.stripe_count() {
    flaws = List.filled_by(costs.size, library => archive.plain_flaw(library, stripe))
    if flaws.count(flaw => flaw is none) < archive.manifest.code.needed { is_recoverable = false }
  }

  consortium.mend_all(costs) catch _ {
    expect not is_recoverable
    return
  }

  expect consortium.shares == archive.original.shares
  expect consortium.ledgers == archive.original_ledgers
}
