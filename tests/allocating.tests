// Each call asks for the same memory for a collection of 2 stripes as for one of 500.
import regenerating { Code }
import sim
import ./helpers/encoded_collections { Encoded, noise, read_at }
import ./helpers/archives { Archive }

// The last stripe is narrower than the others.
fn with_stripes(count: Size) -> Encoded {
  Encoded.new(Code.new(5, 2, 3, block_size: 4), noise(20 * count - 7))
}

fn expect_same_memory<E>(measure: fn(Encoded) -> Int fails E) {
  expect measure(with_stripes(500)) == measure(with_stripes(2))
}

test "encoding allocates nothing for a stripe" {
  expect_same_memory(encoded => sim.bytes_allocated(() => {
    _ = regenerating.encode(
      encoded.manifest.code,
      (at, edit into) => read_at(encoded.collection, at, edit into),
      (_, _) => {},
    )
  }))
}

test "restoring allocates nothing for a stripe" {
  expect_same_memory(encoded => sim.bytes_allocated(() => {
    regenerating.restore(
      encoded.manifest,
      [0, 4],
      (library, at, edit into) => read_at(encoded.shares[library], at, edit into),
      _ => {},
    )
  }))
}

test "a helper allocates nothing for a stripe" {
  expect_same_memory(encoded => sim.bytes_allocated(() => {
    regenerating.make_sliver(
      encoded.manifest,
      3,
      4,
      (at, edit into) => read_at(encoded.shares[3], at, edit into),
      _ => {},
    )
  }))
}

test "the newcomer allocates nothing for a stripe" {
  expect_same_memory(encoded => {
    repair = encoded.plan(4, [1, 2, 3])
    slivers = encoded.slivers(repair)
    sim.bytes_allocated(() => {
      regenerating.rebuild(
        repair,
        (helper, at, edit into) => read_at(slivers[helper], at, edit into),
        _ => {},
      )
    })
  })
}

test "making a ledger allocates nothing for a stripe" {
  expect_same_memory(encoded => sim.bytes_allocated(() => {
    regenerating.make_ledger(
      encoded.manifest,
      3,
      (at, edit into) => read_at(encoded.shares[3], at, edit into),
      _ => {},
    )
  }))
}

test "an audit allocates nothing for a stripe, whether it's good, damaged or unchecked" {
  (share, ledger) = each((3, 3), (2, 3), (3, 2))
  expect_same_memory(encoded => {
    ledgers = Archive.new(encoded).original_ledgers
    sim.bytes_allocated(() => {
      _ = regenerating.audit(
        encoded.manifest,
        3,
        (at, edit into) => read_at(encoded.shares[share], at, edit into),
        (at, edit into) => read_at(ledgers[ledger], at, edit into),
        (_, _) => {},
      )
    })
  })
}

// A change of libraries replaces the solver, and test/rot_memory.sh has one at every stripe.
test "a salvage allocates nothing for a stripe that has the same libraries as the one before" {
  expect_same_memory(encoded => {
    ledgers = Archive.new(encoded).original_ledgers
    sim.bytes_allocated(() => {
      regenerating.salvage(
        encoded.manifest,
        [0, 2, 4],
        (library, at, edit into) => if library == 2 {
          0
        } else {
          read_at(encoded.shares[library], at, edit into)
        },
        (library, at, edit into) => read_at(ledgers[library], at, edit into),
        (_, _, _) => {},
        _ => {},
      )
    })
  })
}

test "neither side of a patch allocates anything for a stripe" {
  expect_same_memory(encoded => {
    ledgers = Archive.new(encoded).original_ledgers
    stripes = List.filled_by(encoded.manifest.stripe_count(), stripe => stripe)
    repair = encoded.plan(4, [1, 2, 3])
    slivers = encoded.slivers(repair)
    sim.bytes_allocated(() => {
      regenerating.make_patch_sliver(
        encoded.manifest,
        3,
        4,
        stripes,
        (at, edit into) => read_at(encoded.shares[3], at, edit into),
        (at, edit into) => read_at(ledgers[3], at, edit into),
        _ => {},
      )
      regenerating.patch(
        repair,
        stripes,
        (helper, at, edit into) => read_at(slivers[helper], at, edit into),
        (at, edit into) => read_at(ledgers[4], at, edit into),
        (_, _) => {},
      )
    })
  })
}

test "a fetch allocates nothing for a stripe that has the same libraries as the one before" {
  expect_same_memory(encoded => {
    ledgers = Archive.new(encoded).original_ledgers
    sim.bytes_allocated(() => {
      regenerating.fetch(
        encoded.manifest,
        [0, 4],
        1,
        encoded.collection.size - 2,
        (library, at, edit into) => read_at(encoded.shares[library], at, edit into),
        (library, at, edit into) => read_at(ledgers[library], at, edit into),
        (_, _, _) => {},
        _ => {},
      )
    })
  })
}
