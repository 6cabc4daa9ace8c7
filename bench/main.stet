// Times each call on a collection in memory. Speeds are in bytes of the collection for encoding and
// restoring, and in bytes of a share for a repair.
import random
import regenerating { Code }

data Usage {}

Usage is Shown {
  fn text(self) -> Text {
    "usage: bench MEBIBYTES LIBRARIES NEEDED HELPERS [BLOCK_SIZE]"
  }
}

fn read_at(bytes: [u8], at: Int, edit into: [u8]) -> Int {
  count = min(into.size, bytes.size - at)
  into[..count].copy_from(bytes[at..at + count])
  count
}

// Prints the best of three runs.
fn report<E>(title: Str, bytes: Int, run: fn() fails E) fails E {
  var best = forever
  for _ in 0..3 {
    start = Clock.monotonic()
    run()
    best = min(best, Clock.monotonic() - start)
  }

  Console.print("{title.pad_end(24)} {(F64(bytes) / best.float_seconds() / 1e9).to_fixed(2)} GB/s")
}

fn main() {
  var numbers = List<Size>()
  for arg in Env.args() {
    numbers.push(Size.of(arg.to_int() else fail Usage {}) else fail Usage {})
  }

  if not (4 <= numbers.size <= 5) { fail Usage {} }
  code = Code.new(numbers[1], numbers[2], numbers[3], numbers.get(4))
  var rng = random.new(1)
  collection = rng.bytes(numbers[0] << 20)

  var shares = List.filled(code.libraries, List<u8>())
  manifest = regenerating.encode(
    code,
    (at, edit into) => read_at(collection, at, edit into),
    (library, bytes) => shares[library].extend(bytes),
  )

  report("encode", collection.size, () => {
    _ = regenerating.encode(
      code,
      (at, edit into) => read_at(collection, at, edit into),
      (_, _) => {},
    )
  })

  // The calls below fail unless their results match the manifest's checksums.
  for (title, first) in [
    ("restore, first shares", 0),
    ("restore, last shares", code.libraries - code.needed),
  ] {
    libraries = List.filled_by(code.needed, at => first + at)
    report(
      title,
      collection.size,
      () => regenerating.restore(
        manifest,
        libraries,
        (library, at, edit into) => read_at(shares[library], at, edit into),
        _ => {},
      ),
    )
  }

  lost = code.libraries - 1
  repair = regenerating.plan_repair(manifest, lost, List.filled_by(code.libraries, at => some(-at)))
  var slivers = List.filled(code.libraries, List<u8>())
  report("make a sliver", manifest.share_size() * code.helpers, () => {
    for helper in repair.helpers {
      slivers[helper].clear()
      regenerating.make_sliver(
        manifest,
        helper,
        lost,
        (at, edit into) => read_at(shares[helper], at, edit into),
        bytes => slivers[helper].extend(bytes),
      )
    }
  })

  report(
    "rebuild",
    manifest.share_size(),
    () => regenerating.rebuild(
      repair,
      (helper, at, edit into) => read_at(slivers[helper], at, edit into),
      _ => {},
    ),
  )
}
