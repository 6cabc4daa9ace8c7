// Streams a collection of over 4 GiB through the built package, and checks its peak memory. The
// collection is all zeros, and so are its shares and slivers, so nothing has to be stored.
import regenerating { Code }
import ./support/peak { check_peak_memory }
import ./support/sources { zeros }

const size = 4_400_000_001

data WrongSize { call: Text, written: Int }

fn check(call: Str, written: Int, expected: Int) {
  if written != expected { fail WrongSize { call, written } }
  check_peak_memory(call)
}

fn main() {
  // A matrix holds 3 bytes of the collection, 2 of each share and 1 of each sliver.
  code = Code.new(3, 2, 2)
  sliver_size = 1_466_666_667
  share_size = 2 * sliver_size

  var written = 0
  manifest = regenerating.encode(
    code,
    (at, edit into) => zeros(size, at, edit into),
    (_, bytes) => written += bytes.size,
  )
  check("encode", replace(edit written, 0), 3 * share_size)

  regenerating.restore(
    manifest,
    [2, 1],
    (_, at, edit into) => zeros(share_size, at, edit into),
    bytes => written += bytes.size,
  )
  check("restore", replace(edit written, 0), size)

  regenerating.make_sliver(
    manifest,
    1,
    2,
    (at, edit into) => zeros(share_size, at, edit into),
    bytes => written += bytes.size,
  )
  check("make_sliver", replace(edit written, 0), sliver_size)

  regenerating.rebuild(
    regenerating.plan_repair(manifest, 2, [0, 0, none]),
    (_, at, edit into) => zeros(sliver_size, at, edit into),
    bytes => written += bytes.size,
  )
  check("rebuild", written, share_size)
}
