// Shares that are whole, but belong to another library or to an older edition of the collection.
import crc
import json
import random
import regenerating { Code, Flaw, Manifest, Problem }
import xxh
import ./helpers/encoded_collections { Encoded, noise, rebuild, shuffled }
import ./helpers/archives { Archive }

// Many formats end each page or record with a checksum of it.
type Seal = unsealed | parity | crc32 | crc32c | crc64 | xxh64

fn page(contents: [u8], seal: Seal = :crc32c) -> List<u8> {
  var bytes = copy contents
  match seal {
    :unsealed => {}
    :parity => {
      var parity: u8 = 0
      for byte in contents { parity ^= byte }
      bytes.push(parity)
    }
    :crc32 => bytes.put_le32(crc.crc32(0, contents))
    :crc32c => bytes.put_le32(crc.crc32c(0, contents))
    :crc64 => bytes.put_le64(crc.crc64(0, contents))
    :xxh64 => bytes.put_le64(xxh.xxh64(contents))
  }

  bytes
}

test "an older edition's share is refused, though its pages end with their own checksums" {
  code = Code.new(6, 3, 4)
  older = Encoded.new(code, page("The deed goes to Ann.") + page(noise(500)))
  var current = Encoded.new(code, page("The deed goes to Bob.") + page(noise(500)))
  current.shares[0] = older.shares[0]
  expect current.restore([0, 1, 2]) fails Problem.damaged_share(0)
}

test "a manifest that has lost its hashes can't vouch for an older edition's share" {
  code = Code.new(3, 1, 1)
  var current = Encoded.new(code, page("new text"))
  current.shares[0] = Encoded.new(code, page("old text")).shares[0]
  saved = json.encode(current.manifest)
  expect json.decode<Manifest>(saved.replace("hashes", "iashes")) fails json.Error { .. }

  current.manifest = json.decode<Manifest>(saved)
  expect current.restore([0]) fails Problem.damaged_share(0)
  expect current.restore([1]) == page("new text")
}

test "swapped shares are refused, though their pages end with their own checksums" {
  var encoded = Encoded.new(Code.new(4, 2, 2), page("one") + page("two") + page("six"))
  encoded.shares.swap(0, 1)
  expect encoded.restore([0, 1]) fails Problem.damaged_share(0)
}

test "a manifest with the wrong block size is noticed, though it only moves whole pages" {
  pages = List.filled_by(6, number => page("page {number}")).flat_map(bytes => bytes)
  var encoded = Encoded.new(Code.new(3, 2, 2, block_size: 10), pages)
  encoded.manifest.code = Code.new(3, 2, 2, block_size: 20)
  expect encoded.restore([0, 1]) fails Problem.wrong_manifest
}

// An older and a current edition of a collection, in which some pages have been rewritten. Each
// block holds whole pages, so the first libraries' shares do too.
fn any_editions(edit rng: random.Rng, seal: Seal) -> (Encoded, Encoded) {
  libraries = rng.between(2, 6)
  helpers = rng.between(1, libraries - 1)
  (contents_size, per_block) = (rng.between(1, 40), rng.between(1, 2))
  block_size = per_block * page(noise(contents_size), seal).size
  code = Code.new(libraries, rng.between(1, helpers), helpers, block_size)
  var older = List<u8>(), current = List<u8>()
  for _ in 0..rng.between(1, 2) * code.data_blocks() * per_block {
    contents = rng.bytes(contents_size)
    older.extend(page(contents, seal))
    current.extend(page(if rng.chance(0.3) { rng.bytes(contents_size) } else { contents }, seal))
  }

  (Encoded.new(code, older), Encoded.new(code, current))
}

// The current edition, except that some libraries hold an older share, or another library's.
fn mixed_up(edit rng: random.Rng, older: Encoded, current: Encoded) -> Encoded {
  var mixed = copy current
  for library, edit share in mixed.shares {
    match rng.below(4) {
      0 => share = older.shares[library]
      1 => share = current.shares[rng.below(current.shares.size)]
      else => {}
    }
  }

  mixed
}

test "a restore is exact, or names the first wrong share, whatever the pages hold" (seed: u32) {
  var rng = random.new(seed)
  for seal in Seal.all {
    (older, current) = any_editions(edit rng, seal)
    mixed = mixed_up(edit rng, older, current)
    chosen = shuffled(edit rng, current.shares.size).first_items(current.manifest.code.needed)
    if chosen.first_where(library => mixed.shares[library] != current.shares[library])
        is some(wrong) {
      expect mixed.restore(chosen) fails Problem.damaged_share(wrong)
    } else {
      expect mixed.restore(chosen) == current.collection
    }
  }
}

test "a helper only vouches for its own current share, whatever the pages hold" (seed: u32) {
  var rng = random.new(seed)
  for seal in Seal.all {
    (older, current) = any_editions(edit rng, seal)
    mixed = mixed_up(edit rng, older, current)
    for helper, share in mixed.shares {
      lost = (helper + 1) % mixed.shares.size
      if share == current.shares[helper] {
        expect mixed.sliver(helper, lost) == current.sliver(helper, lost)
      } else {
        expect mixed.sliver(helper, lost) fails Problem.damaged_share(helper)
      }
    }
  }
}

test "a share is only rebuilt from its own current slivers, whatever the pages hold" (seed: u32) {
  var rng = random.new(seed)
  for seal in Seal.all {
    (older, current) = any_editions(edit rng, seal)
    libraries = shuffled(edit rng, current.shares.size)
    repair = current.plan(libraries[0], libraries[1..])

    // A helper that missed the new edition has the older manifest too, so it sees nothing wrong.
    var slivers = current.slivers(repair)
    for helper in repair.helpers {
      if rng.chance(0.5) { slivers[helper] = older.sliver(helper, repair.lost) }
    }

    if slivers == current.slivers(repair) {
      expect rebuild(repair, slivers) == current.shares[repair.lost]
    } else {
      expect rebuild(repair, slivers) fails Problem.damaged_sliver
    }
  }
}

test "an older edition's share is passed over, with its older ledger or its newer one" {
  code = Code.new(3, 1, 1)
  older = Archive.new(Encoded.new(code, page("old text")))
  var archive = Archive.new(Encoded.new(code, page("new text")))
  flaw = each(Flaw.unchecked, Flaw.damaged)
  archive.shares[0] = older.shares[0]
  if flaw is :unchecked { archive.ledgers[0] = older.ledgers[0] }

  expect archive.audit(0) == ([(0, flaw)], false)
  expect archive.salvage([0]) fails Problem.too_few_copies(stripe: 0, good: 0, needed: 1)
  expect archive.written == []
  expect archive.salvage([0, 1]) == page("new text")
  expect archive.passed_over == [(0, 0, flaw)]

  expect archive.fetch([0], 0, 3) fails Problem.too_few_copies(stripe: 0, good: 0, needed: 1)
  expect archive.written == []
  expect archive.fetch([0, 1], 0, 3) == "new"
  expect archive.passed_over == [(0, 0, flaw)]
}

test "a fetch passes over shares that are swapped, with or without their ledgers" {
  collection = page("one") + page("two") + page("six")
  var archive = Archive.new(Encoded.new(Code.new(4, 2, 2), collection))
  flaw = each(Flaw.unchecked, Flaw.damaged)
  archive.shares.swap(0, 1)
  if flaw is :unchecked { archive.ledgers.swap(0, 1) }

  expect archive.fetch([0, 1, 2, 3], 7, 3) == "two"
  expect archive.passed_over == [(0, 0, flaw), (1, 0, flaw)]
}

test "a ledger only vouches for its own current stripes, whatever the pages hold" (seed: u32) {
  var rng = random.new(seed)
  for seal in Seal.all {
    (older, current) = any_editions(edit rng, seal)
    stale = Archive.new(older)
    var archive = Archive.new(current)
    for library, share in mixed_up(edit rng, older, current).shares {
      archive.shares[library].bytes = share
      if rng.chance(0.3) { archive.ledgers[library] = stale.ledgers[library] }
      expect archive.audit(library) == archive.plain_audit(library)
    }
  }
}
