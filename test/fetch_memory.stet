// Fetches from a collection of over 4 GiB, and checks the built package's reads and peak memory.
// Byte i of the collection is i mod 251. With this code each share is the same as the collection,
// so only the ledger has to be stored.
import regenerating { Code, Manifest }
import ./support/peak { check_peak_memory }
import ./support/sources { read_at }

const size = 4_400_000_000
const block_size = 4096

// This has a block that starts with any byte.
const pattern: List<u8> = List.filled_by(251 + block_size, at => u8(at % 251))

data WrongAnswer { offset: Int }
data WrongRead { at: Int }

fn read_pattern(at: Int, edit into: [u8]) -> Int {
  if at >= size { return 0 }
  count = min(min(into.size, size - at), block_size)
  into[..count].copy_from(pattern[at % 251..][..count])
  count
}

// Fetches a range from library 1, whose share may only be read from `first` to `last`, inclusive.
fn check_fetch(manifest: Manifest, ledger: [u8], offset: Int, length: Int, first: Int, last: Int) {
  var next = offset
  regenerating.fetch(
    manifest,
    [1],
    offset,
    length,
    (library, at, edit into) => {
      if library != 1 or at < first or at + into.size > last + 1 { fail WrongRead { at } }
      read_pattern(at, edit into)
    },
    (_, at, edit into) => read_at(ledger, at, edit into),
    (_, _, _) => fail WrongAnswer { offset },
    bytes => {
      if bytes != pattern[next % 251..][..bytes.size] { fail WrongAnswer { offset } }
      next += bytes.size
    },
  )
  if next != offset + length { fail WrongAnswer { offset } }
}

fn main() {
  manifest = regenerating.encode(Code.new(2, 1, 1, block_size), read_pattern, (_, _) => {})
  var ledger = List<u8>()
  ledger.reserve(20 * manifest.stripe_count())
  regenerating.make_ledger(manifest, 1, read_pattern, bytes => ledger.extend(bytes))

  // The first of these bytes is 73.
  check_fetch(manifest, ledger, 4_350_000_000, 10_000, 4_349_997_056, 4_350_013_439)
  check_fetch(manifest, ledger, 1, size - 2, 0, size - 1)
  check_peak_memory("fetch")
}
