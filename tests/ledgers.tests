// Ledgers are stored, so a change to these bytes is a change of format.
import codec
import crc
import json
import random
import regenerating { Code, Problem }
import xxh
import ./helpers/encoded_collections { Encoded, any_encoded, noise, read_at, three_stripes }
import ./helpers/archives { Archive, any_archive, five_stripe_archive }

data Saved { check: [u8; 8] }

Saved is json.Json

// This follows docs/format.md, and has no code in common with the package.
fn plain_ledger(encoded: Encoded, library: Int) -> List<u8> {
  code = encoded.manifest.code
  check = json.decode<Saved>(json.encode(encoded.manifest)).check
  var ledger = List<u8>(), number: u64 = 0
  for stripe in encoded.shares[library].chunks(code.helpers * code.block_size) {
    var part = List<u8>()
    part.put_be32(crc.crc32c(0, stripe))
    part.put_be64(xxh.xxh64(stripe))
    part.put_be64(xxh.xxh64(concat([check, u64(library).be_bytes(), number.be_bytes(), part])))
    ledger.extend(part)
    number += 1
  }

  ledger
}

test "the ledger in docs/format.md is the one that a separate program worked out" {
  archive = Archive.new(Encoded.new(Code.new(3, 1, 1, block_size: 4), "stripes"))
  expect codec.hex(archive.ledgers[2].bytes[..20]) == "f69736356622b49e81321f578783948266dbba00"
  expect codec.hex(archive.ledgers[2].bytes[20..]) == "899bde698d19875d1ab2e0213372efae600874b9"
}

test "any code has the plain version's ledgers" (seed: u32) {
  var rng = random.new(seed)
  archive = Archive.new(any_encoded(edit rng))
  for library, ledger in archive.ledgers {
    expect ledger.bytes == plain_ledger(archive.original, library)
    expect ledger.bytes.size == 20 * archive.manifest.stripe_count()
  }
}

test "high library and stripe numbers have the plain version's ledgers" {
  archive = Archive.new(Encoded.new(Code.new(256, 1, 1, block_size: 1), noise(300)))
  expect archive.ledgers[255].bytes == plain_ledger(archive.original, 255)
}

test "a part's seal tells stripe 65,536 from stripe 0" {
  collection = List.filled_by(65_537, at => u8(at % 251))
  var archive = Archive.new(Encoded.new(Code.new(2, 1, 1, block_size: 1), collection))
  edit ledger = archive.ledgers[1].bytes
  expect ledger.size == 1_310_740
  expect codec.hex(ledger.last_items(20)) == "3a914ff20c15fd28bfce2c7a2034b57d0289d878"

  ledger.copy_items(0, ledger.size - 20, 20)
  expect archive.audit(1) == ([(65_536, :unchecked)], true)
}

test "an empty collection has empty ledgers" {
  expect Archive.new(Encoded.new(Code.new(6, 3, 4), [])).ledgers.all(file => file.bytes == [])
}

test "extra bytes after a share don't change its ledger" {
  var archive = five_stripe_archive()
  archive.shares[2].bytes.extend("extra")
  expect archive.make_ledger(2) == archive.ledgers[2].bytes
}

test "a ledger isn't made from a share that's changed, cut or unreadable" {
  var changed = five_stripe_archive()
  var cut = five_stripe_archive()
  var unreadable = five_stripe_archive()
  for at in [1023, 1024, 4447] { changed.shares[2].bytes[at] ^= 1 }
  expect changed.make_ledger(2) fails Problem.damaged_share(2)
  cut.shares[2].bytes.truncate(3000)
  expect cut.make_ledger(2) fails Problem.short_share(2)
  unreadable.shares[2].bad_sector = (1024, 2048)
  expect unreadable.make_ledger(2) fails Problem.short_share(2)
}

test "nothing is written for a share that's damaged" {
  var archive = five_stripe_archive()
  archive.shares[0].bytes[each(0, 1220, 4447)] ^= 1
  expect archive.make_ledger(0) fails Problem.damaged_share(0)
  expect archive.written == []
}

test "nothing is written for a share that's short" {
  var archive = five_stripe_archive()
  archive.shares[0].bytes.truncate(4447)
  expect archive.make_ledger(0) fails Problem.short_share(0)
  expect archive.written == []
}

// A caller that's killed sees no failure, so it throws nothing away.
test "a fetch and a salvage are exact if a ledger is kept after its making failed" {
  var archive = five_stripe_archive()
  archive.shares[0].bytes[1220] ^= 1
  expect archive.make_ledger(0) fails Problem.damaged_share(0)
  archive.ledgers[0].bytes = archive.written
  expect archive.fetch([0, 1, 2, 3, 4, 5], 2500, 4) == [241, 242, 243, 244]
  expect archive.passed_over == [(0, 1, :unchecked)]
  expect archive.salvage([0, 1, 2, 3, 4, 5]) == archive.original.collection
}

test "nothing is written for a share with any byte damaged" {
  encoded = three_stripes()
  var share = copy encoded.shares[3], ledger = List<u8>()
  share[each(0..24)] ^= 1
  expect regenerating.make_ledger(
    encoded.manifest,
    3,
    (at, edit into) => read_at(share, at, edit into),
    bytes => ledger.extend(bytes),
  ) fails Problem.damaged_share(3)
  expect ledger == []
}

// A sink only appends, so this covers a call that's stopped at any point.
test "whatever has rotted, a call writes the true ledger or nothing" (seed: u32) {
  var rng = random.new(seed)
  var archive = any_archive(edit rng)
  for library, original in copy archive.original.shares {
    match archive.shares[library].whole(0, original.size).map(bytes => bytes == original) {
      some(true) => {
        expect archive.make_ledger(library) == plain_ledger(archive.original, library)
        continue
      }
      some(false) => expect archive.make_ledger(library) fails Problem.damaged_share(library)
      none => expect archive.make_ledger(library) fails Problem.short_share(library)
    }

    expect archive.written == []
  }
}

// The source gives the healthy share until its last byte has been read, and `later` from then on.
fn make_ledger_as_share_changes(archive: Archive, later: [u8], edit ledger: List<u8>) {
  healthy = archive.original.shares[0]
  var has_changed = false
  regenerating.make_ledger(
    archive.manifest,
    0,
    (at, edit into) => {
      count = read_at(if has_changed { later } else { healthy[..] }, at, edit into)
      if at + count == healthy.size { has_changed = true }
      count
    },
    bytes => ledger.extend(bytes),
  )
}

test "a share that's damaged between the two readings never gets a ledger's last part" {
  archive = five_stripe_archive()
  var later = copy archive.original.shares[0], ledger = List<u8>()
  later[each(0, 1220, 4447)] ^= 1
  expect make_ledger_as_share_changes(archive, later, edit ledger) fails Problem.damaged_share(0)
  expect ledger.size == 80
}

test "a source that runs dry in the second reading, as a pipe does, gives a short share" {
  archive = five_stripe_archive()
  (size, parts) = each((0, 0), (1500, 1), (4447, 4))
  var ledger = List<u8>()
  expect make_ledger_as_share_changes(
    archive,
    archive.original.shares[0][..size],
    edit ledger,
  ) fails Problem.short_share(0)
  expect ledger == archive.ledgers[0].bytes[..20 * parts]
}

data Unreadable {}

test "a source's failure in the second reading leaves just the start of the true ledger" {
  archive = five_stripe_archive()
  var readings = 0, ledger = List<u8>()
  expect regenerating.make_ledger(
    archive.manifest,
    0,
    (at, edit into) => {
      if at == 0 { readings += 1 }
      if readings == 2 and at == 2048 { fail Unreadable {} }
      read_at(archive.original.shares[0], at, edit into)
    },
    bytes => ledger.extend(bytes),
  ) fails Unreadable {}
  expect ledger == archive.original_ledgers[0][..40]
}

test "the start of a ledger checks its own stripes, and leaves the others unchecked" {
  var archive = five_stripe_archive()
  expect archive.make_ledger(1) == plain_ledger(archive.original, 1)
  archive.ledgers[1].bytes.truncate(40)
  expect archive.audit(1) == ([(2, :unchecked), (3, :unchecked), (4, :unchecked)], true)
}

test "a ledger is only made for one of the libraries" {
  var archive = five_stripe_archive()
  library = each(-1, 6)
  expect archive.make_ledger(library) fails Problem.no_such_library(library)
}
