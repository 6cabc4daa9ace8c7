import regenerating { Code }
import ./helpers/encoded_collections { Encoded, noise, read_at }

// A port, since a call's source and sink can't both edit one variable.
port Meter {
  received(count: Int)
  sent(count: Int)
}

// `held` is how many bytes have been read since the last write.
data Flow { bytes_in: Int = 0, bytes_out: Int = 0, held: Int = 0, most_held: Int = 0 }

shared type FakeMeter { flow: Flow = Flow {} }

FakeMeter is Meter {
  fn received(edit self, count: Int) {
    @flow.bytes_in += count
    @flow.held += count
    @flow.most_held = max(@flow.most_held, @flow.held)
  }

  fn sent(edit self, count: Int) {
    @flow.bytes_out += count
    @flow.held = 0
  }
}

with Meter = FakeMeter {}

fn metered(bytes: [u8], at: Int, edit into: [u8]) -> Int {
  count = read_at(bytes, at, edit into)
  Meter.received(count)
  count
}

// Each stripe has 20 bytes of data, 12 of each share and 4 of each sliver.
fn fifty_stripes() -> Encoded { Encoded.new(Code.new(5, 2, 3, block_size: 4), noise(1000)) }

test "encoding holds one stripe at a time" {
  encoded = fifty_stripes()
  _ = regenerating.encode(
    encoded.manifest.code,
    (at, edit into) => metered(encoded.collection, at, edit into),
    (_, bytes) => Meter.sent(bytes.size),
  )
  expect Meter.flow == Flow { bytes_in: 1000, bytes_out: 3000, most_held: 20 }
}

test "restoring holds one stripe at a time" {
  encoded = fifty_stripes()
  regenerating.restore(
    encoded.manifest,
    [3, 4],
    (library, at, edit into) => metered(encoded.shares[library], at, edit into),
    bytes => Meter.sent(bytes.size),
  )
  expect Meter.flow == Flow { bytes_in: 1200, bytes_out: 1000, most_held: 24 }
}

test "a helper holds one stripe at a time" {
  encoded = fifty_stripes()
  regenerating.make_sliver(
    encoded.manifest,
    3,
    4,
    (at, edit into) => metered(encoded.shares[3], at, edit into),
    bytes => Meter.sent(bytes.size),
  )
  expect Meter.flow == Flow { bytes_in: 600, bytes_out: 200, most_held: 12 }
}

test "the newcomer holds one stripe at a time, and downloads as much as it writes" {
  encoded = fifty_stripes()
  repair = encoded.plan(4, [1, 2, 3])
  slivers = encoded.slivers(repair)
  regenerating.rebuild(
    repair,
    (helper, at, edit into) => metered(slivers[helper], at, edit into),
    bytes => Meter.sent(bytes.size),
  )
  expect Meter.flow == Flow { bytes_in: 600, bytes_out: 600, most_held: 12 }
}
