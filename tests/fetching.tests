import random
import regenerating { Code, Flaw, Problem }
import ./helpers/encoded_collections { Encoded, five_stripes, noise, shuffled, subsets }
import ./helpers/archives { Archive, any_archive, five_stripe_archive }

const everyone: List<Int> = [0, 1, 2, 3, 4, 5]

fn pattern(offset: Int, length: Size) -> List<u8> {
  List.filled_by(length, at => u8((offset + at) % 251))
}

// Whether the latest call read its shares only from `first` to `last`, inclusive.
fn stayed_within(archive: Archive, first: Int, last: Int) -> Bool {
  archive.shares.all(
    file => file.asked.all(at => first <= at <= last) and file.position <= last + 1
  )
}

fn did_nothing(archive: Archive) -> Bool {
  archive.written.is_empty() and not everyone.any(library => archive.was_read(library))
}

test "a range in one stripe reads only that stripe" {
  libraries = each([0, 1, 2], [5, 3, 4])
  var archive = five_stripe_archive()
  expect archive.fetch(libraries, 2500, 4) == [241, 242, 243, 244]
  expect stayed_within(archive, 1024, 2047)
  expect archive.fetch(libraries, 2304, 2304) == pattern(2304, 2304)
  expect stayed_within(archive, 1024, 2047)
}

test "a range can cross from one stripe to the next" {
  var archive = five_stripe_archive()
  expect archive.fetch(each([0, 1, 2], [5, 3, 4]), 2302, 4) == [43, 44, 45, 46]
  expect stayed_within(archive, 0, 2047)
}

test "a range at the end has no padding" {
  var archive = five_stripe_archive()
  expect archive.fetch(each([0, 1, 2], [5, 3, 4]), 9998, 2) == [209, 210]
  expect stayed_within(archive, 4096, 4447)
}

test "any three libraries give the whole collection" {
  var archive = five_stripe_archive()
  sets = subsets(6, 3)
  expect sets.size == 20
  for set in sets { expect archive.fetch(set, 0, 10_000) == pattern(0, 10_000) }
}

test "later libraries are asked for nothing while the first are good" {
  var archive = five_stripe_archive()
  expect archive.fetch([5, 1, 3, 0, 2], 4000, 3000) == pattern(4000, 3000)
  expect stayed_within(archive, 1024, 4095)
  expect not archive.was_read(0) and not archive.was_read(2)
}

test "a range outside the collection is refused with its size, before anything is read" {
  (least, most) = (Int.min_value(), Int.max_value())
  (offset, length) = each(
    (9998, 3),
    (10_001, 0),
    (-1, 1),
    (0, -1),
    (1, most),
    (-1, 0),
    (most, 1),
    (most, most),
    (least, least),
  )
  var archive = five_stripe_archive()
  expect archive.fetch(everyone, offset, length) fails Problem.no_such_range(offset, length, 10_000)
  expect did_nothing(archive)
}

test "a refused range's message has the collection's size" {
  expect "{Problem.no_such_range(9998, 3, 10_000)}"
    == "a collection of size 10000 has no range of length 3 at offset 9998"
}

test "a bad list of libraries is refused before anything is read, whatever the range" {
  (offset, length) = each((0, 0), (2500, 4), (-1, 1))
  var archive = five_stripe_archive()
  expect archive.fetch([4, 5], offset, length) fails Problem.too_few_shares(2, 3)
  expect did_nothing(archive)
  expect archive.fetch([3, 4, 4], offset, length) fails Problem.repeated_library(4)
  expect did_nothing(archive)
  expect archive.fetch([0, 1, 6], offset, length) fails Problem.no_such_library(6)
  expect did_nothing(archive)
  expect archive.fetch([0, 1, 2, 6], offset, length) fails Problem.no_such_library(6)
  expect did_nothing(archive)
}

test "an empty range calls no source and no sink" {
  regenerating.fetch(
    five_stripes().manifest,
    everyone,
    each(0, 5000, 10_000),
    0,
    (_, _, edit _) => panic("a share was read"),
    (_, _, edit _) => panic("a ledger was read"),
    (_, _, _) => panic("a copy was reported"),
    _ => panic("the sink was called"),
  )
}

test "an empty collection has just the empty range" {
  var archive = Archive.new(Encoded.new(Code.new(6, 3, 4, block_size: 256), []))
  expect archive.fetch(everyone, 0, 0) == []
  expect did_nothing(archive)
  expect archive.fetch(everyone, 0, 1) fails Problem.no_such_range(0, 1, 0)
  expect did_nothing(archive)
}

// A stripe holds 10 bytes, so these end before, at and after the end of a stripe.
test "every range of a small collection is exact" {
  collection = noise(each(1, 9, 10, 11, 26, 30))
  var archive = Archive.new(Encoded.new(Code.new(5, 2, 3, block_size: 2), collection))
  for from in 0..=collection.size {
    for to in from..=collection.size {
      expect archive.fetch([4, 1], from, to - from) == collection[from..to]
    }
  }
}

test "a fetch reads the same however much of the collection follows" {
  code = Code.new(6, 3, 4, block_size: 256)
  var small = five_stripe_archive(), large = Archive.new(Encoded.new(code, pattern(0, 200_000)))
  expect small.fetch(everyone, 4000, 3000) == large.fetch(everyone, 4000, 3000)
  for library in everyone {
    for (a, b) in [(small.shares, large.shares), (small.ledgers, large.ledgers)] {
      expect a[library].asked == b[library].asked and a[library].position == b[library].position
    }
  }
}

test "a later library is only asked for the stripe that's damaged at an earlier one" {
  var archive = five_stripe_archive()
  archive.shares[1].bytes[2048] ^= 1
  expect archive.fetch([5, 1, 3, 0, 2], 4000, 3000) == pattern(4000, 3000)
  expect archive.passed_over == [(1, 2, :damaged)]
  expect archive.shares[0].asked.first() == 2048 and archive.shares[0].position == 3072
  expect not archive.was_read(2)
}

test "damage in other stripes doesn't matter" {
  var archive = five_stripe_archive()
  for edit share in archive.shares {
    share.bytes[1023] ^= 1
    share.bytes.truncate(2048)
  }

  expect archive.fetch([0, 1, 2], 2304, 2304) == pattern(2304, 2304)
  expect archive.passed_over == []
}

test "damage in the range's stripe matters, even outside the range" {
  var archive = five_stripe_archive()
  archive.shares[0].bytes[2024] ^= 1
  problem = Problem.too_few_copies(stripe: 1, good: 2, needed: 3)
  expect archive.fetch([0, 1, 2], 2500, 4) fails problem
  expect "{problem}" == "stripe 1 needs 3 good copies, and has 2"
  expect archive.written == [] and archive.passed_over == [(0, 1, :damaged)]

  expect archive.fetch([0, 1, 2, 3], 2500, 4) == [241, 242, 243, 244]
  expect archive.passed_over == [(0, 1, :damaged)]
}

test "a stripe with too few good copies is named, and the range before it is written" {
  var archive = five_stripe_archive()
  archive.shares[0].bytes[2048] ^= 1
  expect archive.fetch([0, 1, 2], 4000, 3000) fails Problem.too_few_copies(
    stripe: 2,
    good: 2,
    needed: 3,
  )
  expect archive.written == pattern(4000, 608)
}

test "libraries have to make their ledgers before a fetch believes them" {
  var archive = five_stripe_archive()
  for edit ledger in archive.ledgers { ledger.bytes.clear() }
  expect archive.fetch([0, 1, 2], 2500, 4) fails Problem.too_few_copies(
    stripe: 1,
    good: 0,
    needed: 3,
  )
  expect archive.written == []
  expect archive.passed_over == [(0, 1, :unchecked), (1, 1, :unchecked), (2, 1, :unchecked)]

  for library in 0..3 {
    archive.ledgers[library].bytes = archive.make_ledger(library)
  }

  expect archive.fetch([0, 1, 2], 2500, 4) == [241, 242, 243, 244]
}

test "a fetch reads, reports and writes what it should, whatever has rotted" (seed: u32) {
  var rng = random.new(seed)
  var archive = any_archive(edit rng)
  (code, collection) = (archive.manifest.code, archive.original.collection)
  libraries = shuffled(edit rng, code.libraries).first_items(rng.between(code.needed, 12))
  offset = rng.between(0, collection.size)
  length = rng.between(0, collection.size - offset)

  // This goes a byte at a time, and looks for copies whenever it comes to a new stripe.
  var tried = List<(Int, Int)>(), passed_over = List<(Int, Int, Flaw)>()
  var problem: Problem? = none, fetched = List<u8>()
  for at in offset..offset + length {
    stripe = at / (code.data_blocks() * code.block_size)
    if tried.last()?.1 != stripe {
      var good = 0
      for library in libraries {
        if good == code.needed { break }
        tried.push((library, stripe))
        match archive.plain_flaw(library, stripe) {
          some(flaw) => passed_over.push((library, stripe, flaw))
          none => good += 1
        }
      }

      if good < code.needed {
        problem = :too_few_copies(stripe: stripe, good: good, needed: code.needed)
        break
      }
    }

    fetched.push(collection[at])
  }

  var found: Problem? = none
  _ = archive.fetch(libraries, offset, length) catch e { found = e }
  expect found == problem
  expect archive.written == fetched
  expect archive.passed_over == passed_over
  for library in 0..code.libraries {
    for stripe in 0..archive.manifest.stripe_count() {
      expect archive.was_read_at(library, stripe) == tried.has((library, stripe))
    }
  }
}
