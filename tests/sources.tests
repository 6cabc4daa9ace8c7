// Sources that keep to their contract in awkward ways, and sources that break it.
import regenerating { Code }
import runtime
import sim
import tasks
import ./memory { Consortium, noise, read_at }

type Call = encode | restore | make_sliver | rebuild

type Quirk =
  | ordinary
  | one_byte_at_a_time
  | dirties_the_rest
  | reports(count: Int, from: Int)
  | reports_too_many(from: Int)

fn read_oddly(quirk: Quirk, bytes: [u8], at: Int, edit into: [u8]) -> Int {
  match quirk {
    :one_byte_at_a_time => read_at(bytes, at, edit into[..1])
    :dirties_the_rest => {
      into.fill(0xff)
      read_at(bytes, at, edit into)
    }
    :reports(count, from) if at >= from => count
    :reports_too_many(from) if at >= from => into.size + 1
    :ordinary | :reports(_, _) | :reports_too_many(_) => read_at(bytes, at, edit into)
  }
}

// Returns all that the call writes.
fn run(call: Call, quirk: Quirk) -> List<u8> {
  consortium = Consortium.new(Code.new(5, 2, 3, block_size: 3), noise(37))
  repair = consortium.plan(4, [1, 2, 3])
  slivers = consortium.slivers(repair)
  var out = List<u8>()
  match call {
    :encode => _ = regenerating.encode(
      consortium.manifest.code,
      (at, edit into) => read_oddly(quirk, consortium.collection, at, edit into),
      (_, bytes) => out.extend(bytes),
    )
    :restore => regenerating.restore(
      consortium.manifest,
      [3, 4],
      (library, at, edit into) => read_oddly(quirk, consortium.shares[library], at, edit into),
      bytes => out.extend(bytes),
    )
    :make_sliver => regenerating.make_sliver(
      consortium.manifest,
      3,
      4,
      (at, edit into) => read_oddly(quirk, consortium.shares[3], at, edit into),
      bytes => out.extend(bytes),
    )
    :rebuild => regenerating.rebuild(
      repair,
      (helper, at, edit into) => read_oddly(quirk, slivers[helper], at, edit into),
      bytes => out.extend(bytes),
    )
  }

  out
}

fn expect_panic(call: Call, quirk: Quirk) {
  sim.allow_panics(1)
  expect tasks.isolated(() => run(call, quirk)) fails tasks.StopReport { reason: :panic, .. }
  expect runtime.last_stop()?.message == "a source returned an impossible count"
}

// C's read returns -1 for an error. If that ended the stream, a collection that was cut short would
// get a good manifest.
test "a negative count is never taken for the end of a stream" {
  expect_panic(each(Call.all), :reports(each(-1, Int.min_value()), each(0, 5)))
}

test "a count that's larger than the room isn't believed" {
  expect_panic(each(Call.all), :reports_too_many(each(0, 5)))
}

test "the output doesn't depend on how a source uses the buffer" {
  call = each(Call.all)
  expect run(call, each(:one_byte_at_a_time, :dirties_the_rest)) == run(call, :ordinary)
}
