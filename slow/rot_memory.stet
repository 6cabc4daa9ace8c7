// Audits, salvages and patches a collection of over 4 GiB, and checks the built package's peak
// memory. Every other stripe of library 0 is damaged. The collection is all zeros, and so are its
// shares and slivers, so only the ledgers have to be stored.
//
// It takes over a minute on the development build that a script in test/ gets, so the gate runs it
// optimized, by test/rot_memory.sh.
import regenerating { Code }
import ../test/support/peak { check_peak_memory }
import ../test/support/sources { read_at, zeros }

const size = 4_400_000_001

data WrongAnswer { call: Text }

fn check(call: Str, is_right: Bool) {
  if not is_right { fail WrongAnswer { call } }
  check_peak_memory(call)
}

// A share's bytes, with library 0's damage.
fn rotted(code: Code, library: Int, at: Int, edit into: [u8]) -> Int {
  count = zeros(code.share_size(size), at, edit into)
  if library == 0 and at % (2 * code.helpers * code.block_size) == 0 { into[0] = 1 }
  count
}

fn main() {
  code = Code.new(6, 3, 4)
  manifest = regenerating.encode(code, (at, edit into) => zeros(size, at, edit into), (_, _) => {})
  damaged = List.filled_by(manifest.stripe_count().ceil_div(2), at => 2 * at)

  // Library 5 is never read.
  var ledgers = List.filled(5, List<u8>())
  for library, edit ledger in ledgers {
    regenerating.make_ledger(
      manifest,
      library,
      (at, edit into) => zeros(manifest.share_size(), at, edit into),
      bytes => ledger.extend(bytes),
    )
    check("make_ledger", ledger.size == 20 * manifest.stripe_count())
  }

  var reported = List<Int>()
  matches = regenerating.audit(
    manifest,
    0,
    (at, edit into) => rotted(code, 0, at, edit into),
    (at, edit into) => read_at(ledgers[0], at, edit into),
    (stripe, _) => reported.push(stripe),
  )
  check("audit", not matches and replace(edit reported, []) == damaged)

  var written = 0
  regenerating.salvage(
    manifest,
    [0, 1, 2, 3, 4, 5],
    (library, at, edit into) => rotted(code, library, at, edit into),
    (library, at, edit into) => read_at(ledgers[library], at, edit into),
    (_, stripe, _) => reported.push(stripe),
    bytes => written += bytes.size,
  )
  check("salvage", written == size and reported == damaged)

  var sent = 0
  regenerating.make_patch_sliver(
    manifest,
    1,
    0,
    damaged,
    (at, edit into) => rotted(code, 1, at, edit into),
    (at, edit into) => read_at(ledgers[1], at, edit into),
    bytes => sent += bytes.size,
  )
  check("make_patch_sliver", sent.ceil_div(code.block_size) == damaged.size)

  var mended = 0
  regenerating.patch(
    regenerating.plan_repair(manifest, 0, [none, 0, 0, 0, 0, 0]),
    damaged,
    (_, at, edit into) => zeros(sent, at, edit into),
    (at, edit into) => read_at(ledgers[0], at, edit into),
    (_, bytes) => mended += bytes.size,
  )
  check("patch", mended == code.helpers * sent)
}
