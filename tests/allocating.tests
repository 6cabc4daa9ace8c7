// Each call asks for the same memory for a collection of 2 stripes as for one of 500.
import regenerating { Code }
import sim
import ./memory { Consortium, noise, read_at }

// The last stripe is narrower than the others.
fn sample(stripes: Size) -> Consortium {
  Consortium.new(Code.new(5, 2, 3, block_size: 4), noise(20 * stripes - 7))
}

fn expect_same_memory<E>(measure: fn(Consortium) -> Int fails E) {
  expect measure(sample(500)) == measure(sample(2))
}

test "encoding allocates nothing for a stripe" {
  expect_same_memory(consortium => sim.bytes_allocated(() => {
    _ = regenerating.encode(
      consortium.manifest.code,
      (at, edit into) => read_at(consortium.collection, at, edit into),
      (_, _) => {},
    )
  }))
}

test "restoring allocates nothing for a stripe" {
  expect_same_memory(consortium => sim.bytes_allocated(() => {
    regenerating.restore(
      consortium.manifest,
      [0, 4],
      (library, at, edit into) => read_at(consortium.shares[library], at, edit into),
      _ => {},
    )
  }))
}

test "a helper allocates nothing for a stripe" {
  expect_same_memory(consortium => sim.bytes_allocated(() => {
    regenerating.make_sliver(
      consortium.manifest,
      3,
      4,
      (at, edit into) => read_at(consortium.shares[3], at, edit into),
      _ => {},
    )
  }))
}

test "the newcomer allocates nothing for a stripe" {
  expect_same_memory(consortium => {
    repair = consortium.plan(4, [1, 2, 3])
    slivers = consortium.slivers(repair)
    sim.bytes_allocated(() => {
      regenerating.rebuild(
        repair,
        (helper, at, edit into) => read_at(slivers[helper], at, edit into),
        _ => {},
      )
    })
  })
}
