import regenerating { Code }
import ./memory { Consortium, noise, read_at }

// A port, since a call's source and sink can't both edit one variable.
port Meter {
  received(count: Int)
  sent(count: Int)
}

// `held` is how many bytes have been read since the last write.
data Flow { bytes_in: Int = 0, bytes_out: Int = 0, held: Int = 0, most_held: Int = 0 }

shared type FakeMeter { flow: Flow = Flow {} }

FakeMeter is Meter {
  fn received(edit self, count: Int) {
    @flow.bytes_in += count
    @flow.held += count
    @flow.most_held = max(@flow.most_held, @flow.held)
  }

  fn sent(edit self, count: Int) {
    @flow.bytes_out += count
    @flow.held = 0
  }
}

with Meter = FakeMeter {}

fn metered(bytes: [u8], at: Int, edit into: [u8]) -> Int {
  count = read_at(bytes, at, edit into)
  Meter.received(count)
  count
}

// It has 50 stripes, each with 20 bytes of data, 12 of each share and 4 of each sliver.
fn sample() -> Consortium {
  Consortium.new(Code.new(5, 2, 3, block_size: 4), noise(1000))
}

test "encoding holds one stripe at a time" {
  consortium = sample()
  _ = regenerating.encode(
    consortium.manifest.code,
    (at, edit into) => metered(consortium.collection, at, edit into),
    (_, bytes) => Meter.sent(bytes.size),
  )
  expect Meter.flow == Flow { bytes_in: 1000, bytes_out: 3000, most_held: 20 }
}

test "restoring holds one stripe at a time" {
  consortium = sample()
  regenerating.restore(
    consortium.manifest,
    [3, 4],
    (library, at, edit into) => metered(consortium.shares[library], at, edit into),
    bytes => Meter.sent(bytes.size),
  )
  expect Meter.flow == Flow { bytes_in: 1200, bytes_out: 1000, most_held: 24 }
}

test "a helper holds one stripe at a time" {
  consortium = sample()
  regenerating.make_sliver(
    consortium.manifest,
    3,
    4,
    (at, edit into) => metered(consortium.shares[3], at, edit into),
    bytes => Meter.sent(bytes.size),
  )
  expect Meter.flow == Flow { bytes_in: 600, bytes_out: 200, most_held: 12 }
}

test "the newcomer holds one stripe at a time, and downloads as much as it writes" {
  consortium = sample()
  repair = consortium.plan(4, [1, 2, 3])
  slivers = consortium.slivers(repair)
  regenerating.rebuild(
    repair,
    (helper, at, edit into) => metered(slivers[helper], at, edit into),
    bytes => Meter.sent(bytes.size),
  )
  expect Meter.flow == Flow { bytes_in: 600, bytes_out: 600, most_held: 12 }
}
