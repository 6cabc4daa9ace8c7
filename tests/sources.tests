// Sources that keep to their contract in awkward ways, sources that break it, and
// sources and sinks that fail.
import regenerating { Code }
import runtime
import sim
import tasks
import ./helpers/encoded_collections { Encoded, noise, read_at, three_stripes }
import ./helpers/archives { Archive }

// A call that reads two kinds of stream is here once for each, and only that one has the quirk.
type Call =
  | encode
  | restore
  | make_sliver
  | rebuild
  | make_ledger
  | audit(Input)
  | salvage(Input)
  | make_patch_sliver(Input)
  | patch(Input)
  | fetch(Input)

type Input = blocks | ledger

const calls: List<Call> = [
  :encode,
  :restore,
  :make_sliver,
  :rebuild,
  :make_ledger,
  :audit(:blocks),
  :audit(:ledger),
  :salvage(:blocks),
  :salvage(:ledger),
  :make_patch_sliver(:blocks),
  :make_patch_sliver(:ledger),
  :patch(:blocks),
  :patch(:ledger),
  :fetch(:blocks),
  :fetch(:ledger),
]

type Quirk =
  | ordinary
  | one_byte_at_a_time
  | dirties_the_rest
  | reports(count: Int, from: Int)
  | reports_too_many(from: Int)
  | breaks(from: Int)
  | has_more_after

data Unreadable {}
data ReadTooFar {}
data DiskFull {}

fn read_oddly(quirk: Quirk, bytes: [u8], at: Int, edit into: [u8]) -> Int {
  match quirk {
    :one_byte_at_a_time => read_at(bytes, at, edit into[..1])
    :dirties_the_rest => {
      into.fill(0xff)
      read_at(bytes, at, edit into)
    }
    :reports(count, from) if at >= from => count
    :reports_too_many(from) if at >= from => into.size + 1
    :breaks(from) => if at < from {
      read_at(bytes[..from], at, edit into)
    } else {
      fail Unreadable {}
    }
    :has_more_after if at + into.size > bytes.size => fail ReadTooFar {}
    :ordinary | :reports(_, _) | :reports_too_many(_) | :has_more_after =>
      read_at(bytes, at, edit into)
  }
}

fn append(edit out: List<u8>, bytes: [u8], room: Int) {
  if out.size + bytes.size > room { fail DiskFull {} }
  out.extend(bytes)
}

fn only_if(applies: Bool, quirk: Quirk) -> Quirk {
  if applies { quirk } else { :ordinary }
}

// Returns all that the call writes, to a sink that has room for `room` bytes.
fn run(call: Call, quirk: Quirk, room: Int = Int.max_value()) -> List<u8> {
  encoded = three_stripes()
  repair = encoded.plan(4, [1, 2, 3])
  slivers = encoded.slivers(repair)
  ledgers = Archive.new(encoded).original_ledgers
  var out = List<u8>(), is_intact = true
  match call {
    :encode => _ = regenerating.encode(
      encoded.manifest.code,
      (at, edit into) => read_oddly(quirk, encoded.collection, at, edit into),
      (_, bytes) => append(edit out, bytes, room),
    )
    :restore => regenerating.restore(
      encoded.manifest,
      [3, 4],
      (library, at, edit into) => read_oddly(quirk, encoded.shares[library], at, edit into),
      bytes => append(edit out, bytes, room),
    )
    :make_sliver => regenerating.make_sliver(
      encoded.manifest,
      3,
      4,
      (at, edit into) => read_oddly(quirk, encoded.shares[3], at, edit into),
      bytes => append(edit out, bytes, room),
    )
    :rebuild => regenerating.rebuild(
      repair,
      (helper, at, edit into) => read_oddly(quirk, slivers[helper], at, edit into),
      bytes => append(edit out, bytes, room),
    )
    :make_ledger => regenerating.make_ledger(
      encoded.manifest,
      3,
      (at, edit into) => read_oddly(quirk, encoded.shares[3], at, edit into),
      bytes => append(edit out, bytes, room),
    )
    // With another library's ledger, there's something to report.
    :audit(odd) => is_intact = regenerating.audit(
      encoded.manifest,
      3,
      (at, edit into) => read_oddly(
        only_if(odd is :blocks, quirk),
        encoded.shares[3],
        at,
        edit into,
      ),
      (at, edit into) => read_oddly(only_if(odd is :ledger, quirk), ledgers[2], at, edit into),
      (stripe, flaw) => append(edit out, "{stripe} {flaw}", room),
    )
    :salvage(odd) => regenerating.salvage(
      encoded.manifest,
      [3, 4],
      (library, at, edit into) => read_oddly(
        only_if(odd is :blocks, quirk),
        encoded.shares[library],
        at,
        edit into,
      ),
      (library, at, edit into) => read_oddly(
        only_if(odd is :ledger, quirk),
        ledgers[library],
        at,
        edit into,
      ),
      (_, _, _) => {},
      bytes => append(edit out, bytes, room),
    )
    :make_patch_sliver(odd) => regenerating.make_patch_sliver(
      encoded.manifest,
      3,
      4,
      [0, 1, 2],
      (at, edit into) => read_oddly(
        only_if(odd is :blocks, quirk),
        encoded.shares[3],
        at,
        edit into,
      ),
      (at, edit into) => read_oddly(only_if(odd is :ledger, quirk), ledgers[3], at, edit into),
      bytes => append(edit out, bytes, room),
    )
    :patch(odd) => regenerating.patch(
      repair,
      [0, 1, 2],
      (helper, at, edit into) => read_oddly(
        only_if(odd is :blocks, quirk),
        slivers[helper],
        at,
        edit into,
      ),
      (at, edit into) => read_oddly(only_if(odd is :ledger, quirk), ledgers[4], at, edit into),
      (_, bytes) => append(edit out, bytes, room),
    )
    :fetch(odd) => regenerating.fetch(
      encoded.manifest,
      [3, 4],
      1,
      35,
      (library, at, edit into) => read_oddly(
        only_if(odd is :blocks, quirk),
        encoded.shares[library],
        at,
        edit into,
      ),
      (library, at, edit into) => read_oddly(
        only_if(odd is :ledger, quirk),
        ledgers[library],
        at,
        edit into,
      ),
      (_, _, _) => {},
      bytes => append(edit out, bytes, room),
    )
  }

  expect is_intact
  out
}

fn expect_panic(call: Call, quirk: Quirk) {
  sim.allow_panics(1)
  expect tasks.isolated(() => run(call, quirk)) fails tasks.StopReport { reason: :panic, .. }
  expect runtime.last_stop()?.message == "a source returned an impossible count"
}

// C's read returns -1 for an error. If that ended the stream, a collection that was cut short would
// get a good manifest.
test "a negative count is never taken for the end of a stream" {
  expect_panic(each(calls), :reports(each(-1, Int.min_value()), each(0, 5)))
}

test "a count that's larger than the room isn't believed" {
  expect_panic(each(calls), :reports_too_many(each(0, 5)))
}

test "the output doesn't depend on how a source uses the buffer" {
  call = each(calls)
  expect run(call, each(:one_byte_at_a_time, :dirties_the_rest)) == run(call, :ordinary)
}

// If `encode` took a failure for the end, a collection that was cut short would get a good
// manifest.
test "a source's failure at any byte stops every call" {
  (call, size) = each(
    (Call.encode, 37),
    (Call.restore, 24),
    (Call.make_sliver, 24),
    (Call.rebuild, 8),
    (Call.make_ledger, 24),
    (Call.audit(:blocks), 24),
    (Call.audit(:ledger), 60),
    (Call.salvage(:blocks), 24),
    (Call.salvage(:ledger), 60),
    (Call.make_patch_sliver(:blocks), 24),
    (Call.make_patch_sliver(:ledger), 60),
    (Call.patch(:blocks), 8),
    (Call.patch(:ledger), 60),
    (Call.fetch(:blocks), 24),
    (Call.fetch(:ledger), 60),
  )
  for from in 0..size { expect run(call, :breaks(from)) fails Unreadable {} }
}

test "a sink's failure at any byte stops every call" {
  call = each(calls)
  for room in 0..run(call, :ordinary).size { expect run(call, :ordinary, room) fails DiskFull {} }
}

// On a socket that stays open, such a read would hang, or take the next message's bytes.
test "nothing is asked for past the end of a share, a sliver or a ledger" {
  call = each(calls.filter(other => other is not :encode))
  expect run(call, :has_more_after) == run(call, :ordinary)
}

test "a salvage stops if its report fails" {
  encoded = three_stripes()
  expect regenerating.salvage(
    encoded.manifest,
    [3, 4],
    (library, at, edit into) => read_at(encoded.shares[library], at, edit into),
    (_, _, edit _) => 0,
    (_, _, _) => fail DiskFull {},
    _ => {},
  ) fails DiskFull {}
}

test "a fetch stops if its report fails" {
  encoded = three_stripes()
  expect regenerating.fetch(
    encoded.manifest,
    [3, 4],
    1,
    35,
    (library, at, edit into) => read_at(encoded.shares[library], at, edit into),
    (_, _, edit _) => 0,
    (_, _, _) => fail DiskFull {},
    _ => {},
  ) fails DiskFull {}
}
