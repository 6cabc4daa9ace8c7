part of regenerating

// How a salvage and a fetch get a stripe's data from the libraries at which it's good.

// It recovers stripes in rising order, and keeps its buffer and its solver from one to the next.
type Recoverer {
  manifest: read Manifest,
  manifest_check: Hash,
  libraries: [Int],
  chosen: List<Int>,
  solver: Solver,
  blocks: Blocks,
}
  claim @manifest.code.are_libraries(@libraries) and @solver.code == @manifest.code
  claim @blocks.count
    == @manifest.code.data_blocks() + @manifest.code.needed * @manifest.code.helpers

fn Recoverer.new(manifest: Manifest, libraries: [Int], first_stripe: Size) -> Recoverer {
  proved require manifest.code.are_libraries(libraries) and libraries.size >= manifest.code.needed
  proved require first_stripe == 0 or first_stripe < manifest.stripe_count()

  code = manifest.code
  width = width_of_stripe(manifest, first_stripe)
  Recoverer {
    manifest,
    manifest_check: manifests.check_of(manifest),
    libraries,
    chosen: [],
    solver: Solver.new(code, libraries[..code.needed]),
    blocks: Blocks.new(code.data_blocks() + code.needed * code.helpers, width),
  }
}

// Works out a stripe's data at the start of `blocks`, and returns its size. It uses the first
// `needed` of the libraries at which the stripe is good, and reports each copy that it passes over.
fn Recoverer.recover<E>(
  edit self,
  stripe: Size,
  share: fn(Int, Int, edit [u8]) -> Int fails E,
  ledger: fn(Int, Int, edit [u8]) -> Int fails E,
  report: fn(Int, Int, Flaw) fails E,
) -> Size fails E | Problem {
  spec start = stripe * data_per_stripe((old @manifest).code)
  proved require stripe < @manifest.stripe_count()
  claim @manifest == old @manifest and @libraries == old @libraries
  claim if succeeds {
    result == min(data_per_stripe(@manifest.code), @manifest.size - start)
      and 0 < result <= @blocks.bytes.size
  }

  // If each copy that a ledger vouched for is true to a collection, this is that collection's data.
  claim if succeeds {
    every original: List<u8> {
      if original.size == @manifest.size and are_good_copies_true(@manifest.code, original) {
        @blocks.bytes[..result] == original[start..start + result]
      }
    }
  } except [share, ledger, report]

  code = @manifest.code
  @blocks.narrow(width_of_stripe(@manifest, stripe))
  gather(
    code,
    @manifest_check,
    @libraries,
    stripe,
    edit @chosen,
    edit @blocks,
    share,
    ledger,
    report,
  )
  if @chosen.size < code.needed {
    fail Problem.too_few_copies(stripe: stripe, good: @chosen.size, needed: code.needed)
  }

  // Only the latest solver is kept, since there could be a different one for every stripe.
  if @chosen != @solver.chosen { @solver = Solver.new(code, @chosen) }
  solve_stripe(@manifest, stripe, @solver, edit @blocks)
}

// Each copy that has been judged good is what its library was given for that stripe.
spec fn are_good_copies_true(code: Code, collection: [u8]) -> Bool {
  every read_copy(_, owner, stripe, bytes) returned found {
    found.1 is not none or is_copy(code, owner.library, collection, stripe, bytes)
  }
}

spec fn was_flawed(library: Int, stripe: Int) -> Bool {
  any read_copy(_, owner, number) returned found {
    owner.library == library and number == stripe and found.1 is not none
  }
}

// Reads the first `needed` good copies of a stripe, or all that there are, into the buffer after
// its room for the data. Lists their libraries in `chosen`.
fn gather<E>(
  code: Code,
  manifest_check: Hash,
  libraries: [Int],
  stripe: Size,
  edit chosen: List<Int>,
  edit blocks: Blocks,
  share: fn(Int, Int, edit [u8]) -> Int fails E,
  ledger: fn(Int, Int, edit [u8]) -> Int fails E,
  report: fn(Int, Int, Flaw) fails E,
) fails E {
  proved require code.are_libraries(libraries)
  proved require blocks.count == code.data_blocks() + code.needed * code.helpers
  claim blocks.count == old blocks.count and blocks.width == old blocks.width
  claim if succeeds { code.are_libraries(chosen) and chosen.size <= code.needed }
  claim if succeeds {
    every original: List<u8> {
      if are_good_copies_true(code, original) {
        holds_copies(code, chosen, blocks, original, stripe)
      }
    }
  }

  claim every read_copy(_, _, number) returned _ { number == stripe } except [share, ledger, report]

  // It only comes up short after trying every library, and it takes each copy that's good.
  claim if succeeds and chosen.size < code.needed {
    every library in libraries { chosen.has(library) or was_flawed(library, stripe) }
  }

  chosen.clear()
  for tried, library in libraries {
    invariant blocks.count == old blocks.count and blocks.width == old blocks.width
    invariant code.are_libraries(chosen) and chosen.size < code.needed
    invariant every earlier in chosen { libraries[..tried].has(earlier) }
    invariant every earlier in libraries[..tried] {
      chosen.has(earlier) or was_flawed(earlier, stripe)
    }

    invariant every read_copy(_, owner, number) returned _ {
      number == stripe and libraries[..tried].has(owner.library)
    }

    invariant every original: List<u8> {
      if are_good_copies_true(code, original) {
        holds_copies(code, chosen, blocks, original, stripe)
      }
    }

    // A copy that's passed over is overwritten by the next one.
    (_, flaw) = read_copy(
      code,
      Owner { manifest_check, library },
      stripe,
      edit blocks.span(code.data_blocks() + chosen.size * code.helpers, code.helpers),
      (at, edit into) => share(library, at, edit into),
      (at, edit into) => ledger(library, at, edit into),
    )
    if flaw is some(why) { report(library, stripe, why) } else { chosen.push(library) }
    if chosen.size == code.needed { return }
  }
}

// Works out a stripe's data at the start of the buffer, and returns its size without the padding.
fn solve_stripe(manifest: Manifest, stripe: Size, solver: Solver, edit blocks: Blocks) -> Size {
  spec code = manifest.code
  spec start = stripe * data_per_stripe(code)
  proved require solver.code == code and stripe < manifest.stripe_count()
  proved require blocks.count == code.data_blocks() + code.needed * code.helpers
  proved require blocks.width == width_of_stripe(manifest, stripe)
  claim blocks.count == old blocks.count and blocks.width == old blocks.width
  claim result == min(data_per_stripe(code), manifest.size - start)
    and 0 < result <= blocks.bytes.size
  claim every original: List<u8> {
    if original.size == manifest.size
        and holds_copies(code, solver.chosen, old blocks, original, stripe) {
      blocks.bytes[..result] == original[start..start + result]
    }
  }

  solver.solve(edit blocks)
  left = manifest.size - start_in_collection(manifest.code, stripe)
  size = min(manifest.code.data_blocks() * blocks.width, left)
  proof stripe_has_room(manifest, stripe, blocks.width)
  prove every original: List<u8> {
    if original.size == manifest.size
        and holds_copies(code, solver.chosen, old blocks, original, stripe) {
      blocks.bytes[..size] == original[start..start + size]
    }
  } by {
    stripe_is_exact(code, solver.chosen, old blocks, blocks, original, stripe)
  }

  size
}
