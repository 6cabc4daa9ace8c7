// Pins the format of codes that are too large for the slow encoder in
// tests/helpers/plain_format.tests. The fingerprints came from a separate program that followed
// docs/format.md. If one changes, then shares that are already stored can no longer be read.
import codec
import regenerating { Code }
import sha256
import ./support/sources { read_at }

data FormatChanged { needed: Int, helpers: Int }

// The collection fills one matrix, and the fingerprint is the start of the SHA-256 of its shares.
fn expect_fingerprint(code: Code, expected: Str) {
  collection = List.filled_by(code.data_blocks(), at => u8.wrap(at * at / 7 + at + 1))
  var shares = List.filled(code.libraries, List<u8>())
  _ = regenerating.encode(
    code,
    (at, edit into) => read_at(collection, at, edit into),
    (library, bytes) => shares[library].extend(bytes),
  )

  if codec.hex(sha256.sha256(shares.flat_map(share => share))[..8]) != expected {
    fail FormatChanged { needed: code.needed, helpers: code.helpers }
  }
}

fn main() {
  expect_fingerprint(Code.new(256, 20, 49), "aaa2a26ba02466cd")
  expect_fingerprint(Code.new(256, 40, 100), "5d943cb0806d281c")
  expect_fingerprint(Code.new(256, 1, 255), "9681e300443eb7fd")
  expect_fingerprint(Code.new(256, 128, 200), "5fed3a8c6cf23f1b")
  expect_fingerprint(Code.new(256, 255, 255), "acdc09ff9c2195df")
}
