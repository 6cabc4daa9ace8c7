import random
import regenerating { Code, Flaw, Problem }
import ./helpers/encoded_collections { Encoded, five_stripes, noise, shuffled, subsets }
import ./helpers/archives { Archive, any_archive, five_stripe_archive }

const everyone: List<Int> = [0, 1, 2, 3, 4, 5]

// Libraries 0 to 3 each have a changed byte in the stripe of their own number.
fn rotted() -> Archive {
  var archive = five_stripe_archive()
  for library in 0..4 { archive.shares[library].bytes[1024 * library + 7] ^= 1 }
  archive
}

test "each stripe comes from the first libraries at which it's good" {
  var archive = rotted()
  expect archive.salvage(everyone) == archive.original.collection
  expect archive.passed_over == [(0, 0, :damaged), (1, 1, :damaged), (2, 2, :damaged)]
  expect archive.shares[3].position == 3072 and archive.shares[3].asked.all(at => at < 3072)
  expect not archive.was_read(4) and not archive.was_read(5)
}

test "the libraries are tried in the order given" {
  var archive = rotted()
  expect archive.salvage([3, 2, 1, 0]) == archive.original.collection
  expect archive.passed_over == [(1, 1, :damaged), (2, 2, :damaged), (3, 3, :damaged)]
}

test "a stripe with too few good copies is named, and all before it is written" {
  var archive = five_stripe_archive()
  for library in 0..3 { archive.shares[library].bytes[2048] ^= 1 }
  archive.ledgers[3].bytes[40] ^= 1
  expect archive.salvage(everyone) fails Problem.too_few_copies(stripe: 2, good: 2, needed: 3)
  expect archive.written == archive.original.collection[..4608]
  expect archive.passed_over
    == [(0, 2, :damaged), (1, 2, :damaged), (2, 2, :damaged), (3, 2, :unchecked)]
}

test "a share that rots before it has a ledger can't be used, even for its healthy stripes" {
  var archive = five_stripe_archive()
  for library, at in [5, 1029, 2053, 3077] {
    archive.shares[library].bytes[at] ^= 1
    expect archive.make_ledger(library) fails Problem.damaged_share(library)
    expect archive.written == []
    archive.ledgers[library].bytes.clear()
  }

  for library in [4, 5] {
    expect archive.make_ledger(library) == archive.ledgers[library].bytes
  }

  problem = Problem.too_few_copies(stripe: 0, good: 2, needed: 3)
  expect archive.salvage(everyone) fails problem
  expect "{problem}" == "stripe 0 needs 3 good copies, and has 2"
  expect archive.written == []
  expect archive.passed_over
    == [(0, 0, :unchecked), (1, 0, :unchecked), (2, 0, :unchecked), (3, 0, :unchecked)]
}

test "a bad list of libraries is refused before anything is read" {
  var archive = five_stripe_archive()
  expect archive.salvage([4, 5]) fails Problem.too_few_shares(2, 3)
  expect not everyone.any(library => archive.was_read(library))
  expect archive.salvage([3, 4, 4]) fails Problem.repeated_library(4)
  expect not everyone.any(library => archive.was_read(library))
  expect archive.salvage([0, 1, 2, 6]) fails Problem.no_such_library(6)
  expect not everyone.any(library => archive.was_read(library))
}

test "an empty collection has an empty salvage" {
  var archive = Archive.new(Encoded.new(Code.new(6, 3, 4), []))
  expect archive.salvage(everyone) == []
  expect archive.passed_over == []
}

test "the collection is checked against the manifest at the end" {
  var encoded = five_stripes()
  encoded.manifest.checksum ^= 1
  var archive = Archive.new(encoded)
  expect archive.salvage(everyone) fails Problem.wrong_manifest
}

test "each stripe can be good at a different set of libraries, in every code of up to 6" {
  libraries = each(2..=6)
  for helpers in 1..libraries {
    for needed in 1..=helpers {
      code = Code.new(libraries, needed, helpers, block_size: 2)
      sets = subsets(libraries, needed)
      collection = noise(sets.size * 2 * code.data_blocks() - 1)
      var archive = Archive.new(Encoded.new(code, collection))
      for stripe, set in sets {
        for library in 0..libraries {
          if not set.has(library) { archive.shares[library].bytes[stripe * 2 * helpers] ^= 1 }
        }
      }

      expect archive.salvage(List.filled_by(libraries, at => at)) == collection
    }
  }
}

test "a salvage reads, reports and writes what it should, whatever has rotted" (seed: u32) {
  var rng = random.new(seed)
  var archive = any_archive(edit rng)
  (code, collection) = (archive.manifest.code, archive.original.collection)
  libraries = shuffled(edit rng, code.libraries).first_items(rng.between(code.needed, 12))

  var tried = List<(Int, Int)>(), passed_over = List<(Int, Int, Flaw)>()
  var problem: Problem? = none, restored = 0
  for stripe in 0..archive.manifest.stripe_count() {
    var good = 0
    for library in libraries {
      if good == code.needed { break }
      tried.push((library, stripe))
      match archive.plain_flaw(library, stripe) {
        some(flaw) => passed_over.push((library, stripe, flaw))
        none => good += 1
      }
    }

    if good < code.needed {
      problem = :too_few_copies(stripe: stripe, good: good, needed: code.needed)
      break
    }

    restored += code.data_blocks() * code.block_size
  }

  var found: Problem? = none
  _ = archive.salvage(libraries) catch e { found = e }
  expect found == problem
  expect archive.written == collection.first_items(restored)
  expect archive.passed_over == passed_over
  for library in 0..code.libraries {
    for stripe in 0..archive.manifest.stripe_count() {
      expect archive.was_read_at(library, stripe) == tried.has((library, stripe))
    }
  }
}
