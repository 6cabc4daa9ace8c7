// Each call asks for the same memory for a collection of 2 stripes as for one of 500.
import regenerating { Code }
import sim
import ./memory { Consortium, noise, read_at }
import ./rot { Archive }

// The last stripe is narrower than the others.
fn sample(stripes: Size) -> Consortium {
  Consortium.new(Code.new(5, 2, 3, block_size: 4), noise(20 * stripes - 7))
}

fn expect_same_memory<E>(measure: fn(Consortium) -> Int fails E) {
  expect measure(sample(500)) == measure(sample(2))
}

test "encoding allocates nothing for a stripe" {
  expect_same_memory(consortium => sim.bytes_allocated(() => {
    _ = regenerating.encode(
      consortium.manifest.code,
      (at, edit into) => read_at(consortium.collection, at, edit into),
      (_, _) => {},
    )
  }))
}

test "restoring allocates nothing for a stripe" {
  expect_same_memory(consortium => sim.bytes_allocated(() => {
    regenerating.restore(
      consortium.manifest,
      [0, 4],
      (library, at, edit into) => read_at(consortium.shares[library], at, edit into),
      _ => {},
    )
  }))
}

test "a helper allocates nothing for a stripe" {
  expect_same_memory(consortium => sim.bytes_allocated(() => {
    regenerating.make_sliver(
      consortium.manifest,
      3,
      4,
      (at, edit into) => read_at(consortium.shares[3], at, edit into),
      _ => {},
    )
  }))
}

test "the newcomer allocates nothing for a stripe" {
  expect_same_memory(consortium => {
    repair = consortium.plan(4, [1, 2, 3])
    slivers = consortium.slivers(repair)
    sim.bytes_allocated(() => {
      regenerating.rebuild(
        repair,
        (helper, at, edit into) => read_at(slivers[helper], at, edit into),
        _ => {},
      )
    })
  })
}

test "making a ledger allocates nothing for a stripe" {
  expect_same_memory(consortium => sim.bytes_allocated(() => {
    regenerating.make_ledger(
      consortium.manifest,
      3,
      (at, edit into) => read_at(consortium.shares[3], at, edit into),
      _ => {},
    )
  }))
}

test "an audit allocates nothing for a stripe, whether it's good, damaged or unchecked" {
  (share, ledger) = each((3, 3), (2, 3), (3, 2))
  expect_same_memory(consortium => {
    ledgers = Archive.new(consortium).original_ledgers
    sim.bytes_allocated(() => {
      _ = regenerating.audit(
        consortium.manifest,
        3,
        (at, edit into) => read_at(consortium.shares[share], at, edit into),
        (at, edit into) => read_at(ledgers[ledger], at, edit into),
        (_, _) => {},
      )
    })
  })
}

// A change of libraries replaces the solver, and test/rot_memory.sh has one at every stripe.
test "a salvage allocates nothing for a stripe that has the same libraries as the one before" {
  expect_same_memory(consortium => {
    ledgers = Archive.new(consortium).original_ledgers
    sim.bytes_allocated(() => {
      regenerating.salvage(
        consortium.manifest,
        [0, 2, 4],
        (library, at, edit into) => if library == 2 {
          0
        } else {
          read_at(consortium.shares[library], at, edit into)
        },
        (library, at, edit into) => read_at(ledgers[library], at, edit into),
        (_, _, _) => {},
        _ => {},
      )
    })
  })
}

test "neither side of a patch allocates anything for a stripe" {
  expect_same_memory(consortium => {
    ledgers = Archive.new(consortium).original_ledgers
    stripes = List.filled_by(consortium.manifest.stripe_count(), stripe => stripe)
    repair = consortium.plan(4, [1, 2, 3])
    slivers = consortium.slivers(repair)
    sim.bytes_allocated(() => {
      regenerating.make_patch_sliver(
        consortium.manifest,
        3,
        4,
        stripes,
        (at, edit into) => read_at(consortium.shares[3], at, edit into),
        (at, edit into) => read_at(ledgers[3], at, edit into),
        _ => {},
      )
      regenerating.patch(
        repair,
        stripes,
        (helper, at, edit into) => read_at(slivers[helper], at, edit into),
        (at, edit into) => read_at(ledgers[4], at, edit into),
        (_, _) => {},
      )
    })
  })
}

test "a fetch allocates nothing for a stripe that has the same libraries as the one before" {
  expect_same_memory(consortium => {
    ledgers = Archive.new(consortium).original_ledgers
    sim.bytes_allocated(() => {
      regenerating.fetch(
        consortium.manifest,
        [0, 4],
        1,
        consortium.collection.size - 2,
        (library, at, edit into) => read_at(consortium.shares[library], at, edit into),
        (library, at, edit into) => read_at(ledgers[library], at, edit into),
        (_, _, _) => {},
        _ => {},
      )
    })
  })
}
