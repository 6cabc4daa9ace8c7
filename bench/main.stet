// Times each call on a collection in memory. Speeds are in bytes of the collection for encoding,
// restoring, salvaging and fetching, and otherwise in bytes of a share.
import random
import regenerating { Code, Manifest }
import ../test/support/sources { read_at }

data Usage {}

Usage is Shown {
  fn text(self) -> Text {
    "usage: bench MEBIBYTES LIBRARIES NEEDED HELPERS [BLOCK_SIZE]"
  }
}

// Prints the best of three runs.
fn report<E>(title: Str, bytes: Int, run: fn() fails E) fails E {
  var best = forever
  for _ in 0..3 {
    start = Clock.monotonic()
    run()
    best = min(best, Clock.monotonic() - start)
  }

  Console.print("{title.pad_end(24)} {(F64(bytes) / best.float_seconds() / 1e9).to_fixed(2)} GB/s")
}

fn main() {
  var numbers = List<Size>()
  for arg in Env.args() {
    numbers.push(Size.of(arg.to_int() else fail Usage {}) else fail Usage {})
  }

  if not (4 <= numbers.size <= 5) { fail Usage {} }
  code = Code.new(numbers[1], numbers[2], numbers[3], numbers.get(4))
  var rng = random.new(1)
  collection = rng.bytes(numbers[0] << 20)

  var shares = List.filled(code.libraries, List<u8>())
  manifest = regenerating.encode(
    code,
    (at, edit into) => read_at(collection, at, edit into),
    (library, bytes) => shares[library].extend(bytes),
  )

  report("encode", collection.size, () => {
    _ = regenerating.encode(
      code,
      (at, edit into) => read_at(collection, at, edit into),
      (_, _) => {},
    )
  })

  // The calls below fail unless their results match the manifest's checksums.
  for (title, first) in [
    ("restore, first shares", 0),
    ("restore, last shares", code.libraries - code.needed),
  ] {
    libraries = List.filled_by(code.needed, at => first + at)
    report(
      title,
      collection.size,
      () => regenerating.restore(
        manifest,
        libraries,
        (library, at, edit into) => read_at(shares[library], at, edit into),
        _ => {},
      ),
    )
  }

  lost = code.libraries - 1
  repair = regenerating.plan_repair(manifest, lost, List.filled_by(code.libraries, at => some(-at)))
  var slivers = List.filled(code.libraries, List<u8>())
  report("make a sliver", manifest.share_size() * code.helpers, () => {
    for helper in repair.helpers {
      slivers[helper].clear()
      regenerating.make_sliver(
        manifest,
        helper,
        lost,
        (at, edit into) => read_at(shares[helper], at, edit into),
        bytes => slivers[helper].extend(bytes),
      )
    }
  })

  report(
    "rebuild",
    manifest.share_size(),
    () => regenerating.rebuild(
      repair,
      (helper, at, edit into) => read_at(slivers[helper], at, edit into),
      _ => {},
    ),
  )

  report_ledgers(manifest, shares)
}

fn report_ledgers(manifest: Manifest, shares: [List<u8>]) {
  var ledgers = List.filled(shares.size, List<u8>())
  report("make a ledger", manifest.share_size() * shares.size, () => {
    for library, edit ledger in ledgers {
      ledger.clear()
      regenerating.make_ledger(
        manifest,
        library,
        (at, edit into) => read_at(shares[library], at, edit into),
        bytes => ledger.extend(bytes),
      )
    }
  })

  report("audit", manifest.share_size(), () => {
    _ = regenerating.audit(
      manifest,
      0,
      (at, edit into) => read_at(shares[0], at, edit into),
      (at, edit into) => read_at(ledgers[0], at, edit into),
      (_, _) => {},
    )
  })

  // With every other stripe of the last share missing, each stripe needs a new solver.
  last = shares.size - 1
  share_bytes_per_stripe = manifest.code.helpers * manifest.code.block_size
  for (title, has_gaps) in [("salvage, last shares", false), ("salvage, with gaps", true)] {
    report(title, manifest.size, () => {
      regenerating.salvage(
        manifest,
        List.filled_by(shares.size, at => last - at),
        (library, at, edit into) => {
          if has_gaps and library == last and at / share_bytes_per_stripe % 2 == 1 { return 0 }
          read_at(shares[library], at, edit into)
        },
        (library, at, edit into) => read_at(ledgers[library], at, edit into),
        (_, _, _) => {},
        _ => {},
      )
    })
  }

  report("fetch, last shares", manifest.size, () => {
    regenerating.fetch(
      manifest,
      List.filled_by(shares.size, at => last - at),
      0,
      manifest.size,
      (library, at, edit into) => read_at(shares[library], at, edit into),
      (library, at, edit into) => read_at(ledgers[library], at, edit into),
      (_, _, _) => {},
      _ => {},
    )
  })
}
