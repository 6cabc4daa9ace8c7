import random
import regenerating { Code, Flaw, Problem }
import ./helpers/encoded_collections { Encoded }
import ./helpers/archives { Archive, any_archive, five_stripe_archive }

fn flagged(stripes: [Int], flaw: Flaw) -> List<(Int, Flaw)> {
  stripes.map(stripe => (stripe, flaw))
}

test "a healthy share has a clean audit, even with extra bytes after it and its ledger" {
  var archive = five_stripe_archive()
  expect archive.audit(2) == ([], true)
  archive.shares[2].bytes.extend("extra")
  archive.ledgers[2].bytes.extend("extra")
  expect archive.audit(2) == ([], true)
}

test "a stripe with a changed byte is damaged" {
  var archive = five_stripe_archive()
  for at in [1023, 1024, 4447] { archive.shares[2].bytes[at] ^= 1 }
  expect archive.audit(2) == (flagged([0, 1, 4], :damaged), false)
}

test "a stripe that's cut off is damaged, with or without a ledger" {
  var archive = five_stripe_archive()
  archive.shares[2].bytes.truncate(3000)
  expect archive.audit(2) == (flagged([2, 3, 4], :damaged), false)
  archive.ledgers[2].bytes.clear()
  expect archive.audit(2) == (flagged([0, 1], :unchecked) + flagged([2, 3, 4], :damaged), false)
}

test "a bad sector in a share loses only its own stripe" {
  var archive = five_stripe_archive()
  archive.shares[2].bad_sector = each((1024, 2048), (1500, 1501))
  expect archive.audit(2) == (flagged([1], :damaged), false)
}

test "a bad sector in a ledger loses only its own stripe" {
  var archive = five_stripe_archive()
  archive.ledgers[2].bad_sector = (25, 30)
  expect archive.audit(2) == (flagged([1], :unchecked), true)
}

test "missing bytes aren't made up from what was left in the buffer" {
  var archive = Archive.new(Encoded.new(Code.new(3, 1, 1, block_size: 4), List.filled(12, u8(0))))
  archive.shares[0].bad_sector = (4, 8)
  expect archive.audit(0) == (flagged([1], :damaged), false)
}

test "any flipped bit in a ledger leaves just its own stripe unchecked" {
  var archive = five_stripe_archive()
  for bit in 0..8 * archive.ledgers[2].bytes.size {
    archive.ledgers[2].bytes[bit / 8] ^= 1 << (bit % 8)
    expect archive.audit(2) == (flagged([bit / 160], :unchecked), true)
    archive.ledgers[2].bytes[bit / 8] ^= 1 << (bit % 8)
  }
}

test "a ledger that's empty, zeroed or another library's leaves every stripe unchecked" {
  var archive = five_stripe_archive()
  archive.ledgers[2].bytes = each(List<u8>(), List.filled(100, u8(0)), archive.original_ledgers[3])
  expect archive.audit(2) == (flagged([0, 1, 2, 3, 4], :unchecked), true)
}

test "swapped parts of a ledger leave their two stripes unchecked" {
  var archive = five_stripe_archive()
  archive.ledgers[2].bytes[..40].rotate_left(20)
  expect archive.audit(2) == (flagged([0, 1], :unchecked), true)
}

test "an empty collection has a clean audit" {
  var archive = Archive.new(Encoded.new(Code.new(6, 3, 4), []))
  expect archive.audit(0) == ([], true)
}

test "only one of the libraries is audited" {
  var archive = five_stripe_archive()
  library = each(-1, 6)
  expect archive.audit(library) fails Problem.no_such_library(library)
}

test "an audit agrees with comparing the bytes, whatever has rotted" (seed: u32) {
  var rng = random.new(seed)
  var archive = any_archive(edit rng)
  for library in 0..archive.manifest.code.libraries {
    expect archive.audit(library) == archive.plain_audit(library)
  }
}
