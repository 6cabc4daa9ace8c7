// Runs the built package on more data, and on larger codes, than the other tests have time for.
import random
import regenerating { Code, Manifest }
import ./support/sources { read_at }

data Mismatch { what: Text }

// Loses the last share and rebuilds it, and then restores from the last shares, which aren't plain
// copies of the data.
fn round_trip(code: Code, size: Size) {
  var rng = random.new(size)
  collection = rng.bytes(size)
  var shares = List.filled(code.libraries, List<u8>())
  manifest = regenerating.encode(
    code,
    (at, edit into) => read_at(collection, at, edit into),
    (library, bytes) => shares[library].extend(bytes),
  )

  lost = code.libraries - 1
  repair = regenerating.plan_repair(
    manifest,
    lost,
    List.filled_by(code.libraries, _ => some(rng.below(100))),
  )
  var slivers = List.filled(code.libraries, List<u8>()), rebuilt = List<u8>()
  for helper in repair.helpers {
    regenerating.make_sliver(
      manifest,
      helper,
      lost,
      (at, edit into) => read_at(shares[helper], at, edit into),
      bytes => slivers[helper].extend(bytes),
    )
  }

  regenerating.rebuild(
    repair,
    (helper, at, edit into) => read_at(slivers[helper], at, edit into),
    bytes => rebuilt.extend(bytes),
  )
  if rebuilt != shares[lost] { fail Mismatch { what: "the rebuilt share" } }
  if slivers.sum(sliver => sliver.size) != rebuilt.size { fail Mismatch { what: "the payload" } }

  var restored = List<u8>()
  regenerating.restore(
    manifest,
    List.filled_by(code.needed, at => lost - at),
    (library, at, edit into) => read_at(shares[library], at, edit into),
    bytes => restored.extend(bytes),
  )
  if restored != collection { fail Mismatch { what: "the restored collection" } }

  survive_rot(manifest, collection, edit shares)
}

// Damages the first and last stripes of the last share, and then salvages and fetches around it,
// and patches it.
fn survive_rot(manifest: Manifest, collection: [u8], edit shares: [List<u8>]) {
  var ledgers = List.filled(shares.size, List<u8>())
  for library, edit ledger in ledgers {
    regenerating.make_ledger(
      manifest,
      library,
      (at, edit into) => read_at(shares[library], at, edit into),
      bytes => ledger.extend(bytes),
    )
  }

  lost = shares.size - 1
  original = copy shares[lost]
  shares[lost][0] ^= 1
  shares[lost][original.size - 1] ^= 2

  var stripes = List<Int>()
  matches = regenerating.audit(
    manifest,
    lost,
    (at, edit into) => read_at(shares[lost], at, edit into),
    (at, edit into) => read_at(ledgers[lost], at, edit into),
    (stripe, _) => stripes.push(stripe),
  )
  if matches or stripes != Set.of([0, manifest.stripe_count() - 1]).keys() {
    fail Mismatch { what: "the audit" }
  }

  var salvaged = List<u8>()
  regenerating.salvage(
    manifest,
    List.filled_by(shares.size, at => lost - at),
    (library, at, edit into) => read_at(shares[library], at, edit into),
    (library, at, edit into) => read_at(ledgers[library], at, edit into),
    (_, _, _) => {},
    bytes => salvaged.extend(bytes),
  )
  if salvaged != collection { fail Mismatch { what: "the salvaged collection" } }

  var fetched = List<u8>()
  regenerating.fetch(
    manifest,
    List.filled_by(shares.size, at => lost - at),
    1,
    collection.size - 2,
    (library, at, edit into) => read_at(shares[library], at, edit into),
    (library, at, edit into) => read_at(ledgers[library], at, edit into),
    (_, _, _) => {},
    bytes => fetched.extend(bytes),
  )
  if fetched != collection[1..collection.size - 1] { fail Mismatch { what: "the fetched range" } }

  repair = regenerating.plan_repair(manifest, lost, List.filled_by(shares.size, at => some(-at)))
  var slivers = List.filled(shares.size, List<u8>())
  for helper in repair.helpers {
    regenerating.make_patch_sliver(
      manifest,
      helper,
      lost,
      stripes,
      (at, edit into) => read_at(shares[helper], at, edit into),
      (at, edit into) => read_at(ledgers[helper], at, edit into),
      bytes => slivers[helper].extend(bytes),
    )
  }

  regenerating.patch(
    repair,
    stripes,
    (helper, at, edit into) => read_at(slivers[helper], at, edit into),
    (at, edit into) => read_at(ledgers[lost], at, edit into),
    (at, bytes) => shares[lost][at..at + bytes.size].copy_from(bytes),
  )
  if shares[lost] != original { fail Mismatch { what: "the patched share" } }
}

fn main() {
  round_trip(Code.new(10, 6, 8), 100_000_001)
  round_trip(Code.new(256, 255, 255), 9_000_001)
  round_trip(Code.new(256, 128, 255), 7_000_001)
  round_trip(Code.new(256, 1, 255), 100_001)
  round_trip(Code.new(3, 2, 2, block_size: 1 << 24), 60_000_001)

  // These have the largest blocks that their codes allow.
  round_trip(Code.new(6, 3, 4, block_size: 1 << 24), 4)
  round_trip(Code.new(256, 255, 255, block_size: 8240), 4)
}
