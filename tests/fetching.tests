import regenerating { Code, Problem }
import ./memory { Consortium, noise, subsets }
import ./rot { Archive, sample }

const everyone: List<Int> = [0, 1, 2, 3, 4, 5]

fn pattern(offset: Int, length: Size) -> List<u8> {
  List.filled_by(length, at => u8((offset + at) % 251))
}

// Whether the latest call read its shares only from `first` to `last`, inclusive.
fn stayed_within(archive: Archive, first: Int, last: Int) -> Bool {
  archive.shares.all(
    file => file.asked.all(at => first <= at <= last) and file.position <= last + 1
  )
}

fn did_nothing(archive: Archive) -> Bool {
  archive.written.is_empty() and not everyone.any(library => archive.was_read(library))
}

test "a range in one stripe reads only that stripe" {
  libraries = each([0, 1, 2], [5, 3, 4])
  var archive = sample()
  expect archive.fetch(libraries, 2500, 4) == [241, 242, 243, 244]
  expect stayed_within(archive, 1024, 2047)
  expect archive.fetch(libraries, 2304, 2304) == pattern(2304, 2304)
  expect stayed_within(archive, 1024, 2047)
}

test "a range can cross from one stripe to the next" {
  var archive = sample()
  expect archive.fetch(each([0, 1, 2], [5, 3, 4]), 2302, 4) == [43, 44, 45, 46]
  expect stayed_within(archive, 0, 2047)
}

test "a range at the end has no padding" {
  var archive = sample()
  expect archive.fetch(each([0, 1, 2], [5, 3, 4]), 9998, 2) == [209, 210]
  expect stayed_within(archive, 4096, 4447)
}

test "any three libraries give the whole collection" {
  var archive = sample()
  sets = subsets(6, 3)
  expect sets.size == 20
  for set in sets { expect archive.fetch(set, 0, 10_000) == pattern(0, 10_000) }
}

test "later libraries are asked for nothing while the first are good" {
  var archive = sample()
  expect archive.fetch([5, 1, 3, 0, 2], 4000, 3000) == pattern(4000, 3000)
  expect stayed_within(archive, 1024, 4095)
  expect not archive.was_read(0) and not archive.was_read(2)
}

test "a range outside the collection is refused with its size, before anything is read" {
  (least, most) = (Int.min_value(), Int.max_value())
  (offset, length) = each(
    (9998, 3),
    (10_001, 0),
    (-1, 1),
    (0, -1),
    (1, most),
    (-1, 0),
    (most, 1),
    (most, most),
    (least, least),
  )
  var archive = sample()
  expect archive.fetch(everyone, offset, length) fails Problem.no_such_range(offset, length, 10_000)
  expect did_nothing(archive)
}

test "a refused range's message has the collection's size" {
  expect "{Problem.no_such_range(9998, 3, 10_000)}"
    == "a collection of size 10000 has no range of length 3 at offset 9998"
}

test "a bad list of libraries is refused before anything is read, whatever the range" {
  (offset, length) = each((0, 0), (2500, 4), (-1, 1))
  var archive = sample()
  expect archive.fetch([4, 5], offset, length) fails Problem.too_few_shares(2, 3)
  expect did_nothing(archive)
  expect archive.fetch([3, 4, 4], offset, length) fails Problem.repeated_library(4)
  expect did_nothing(archive)
  expect archive.fetch([0, 1, 6], offset, length) fails Problem.no_such_library(6)
  expect did_nothing(archive)
  expect archive.fetch([0, 1, 2, 6], offset, length) fails Problem.no_such_library(6)
  expect did_nothing(archive)
}

test "an empty range calls no source and no sink" {
  regenerating.fetch(
    sample().manifest,
    everyone,
    each(0, 5000, 10_000),
    0,
    (_, _, edit _) => panic("a share was read"),
    (_, _, edit _) => panic("a ledger was read"),
    (_, _, _) => panic("a copy was reported"),
    _ => panic("the sink was called"),
  )
}

test "an empty collection has just the empty range" {
  var archive = Archive.new(Consortium.new(Code.new(6, 3, 4, block_size: 256), []))
  expect archive.fetch(everyone, 0, 0) == []
  expect did_nothing(archive)
  expect archive.fetch(everyone, 0, 1) fails Problem.no_such_range(0, 1, 0)
  expect did_nothing(archive)
}

// A stripe holds 10 bytes, so these end before, at and after the end of a stripe.
test "every range of a small collection is exact" {
  collection = noise(each(1, 9, 10, 11, 26, 30))
  var archive = Archive.new(Consortium.new(Code.new(5, 2, 3, block_size: 2), collection))
  for from in 0..=collection.size {
    for to in from..=collection.size {
      expect archive.fetch([4, 1], from, to - from) == collection[from..to]
    }
  }
}

test "a fetch reads the same however much of the collection follows" {
  code = Code.new(6, 3, 4, block_size: 256)
  var small = sample(), large = Archive.new(Consortium.new(code, pattern(0, 200_000)))
  expect small.fetch(everyone, 4000, 3000) == large.fetch(everyone, 4000, 3000)
  for library in everyone {
    for (a, b) in [(small.shares, large.shares), (small.ledgers, large.ledgers)] {
      expect a[library].asked == b[library].asked and a[library].position == b[library].position
    }
  }
}
