part of regenerating

// Reads shares by `source(library, offset, edit into)`, and writes the collection by `sink(bytes)`.
// It reads the first `needed` of the libraries, and is quickest if their numbers are below
// `needed`.
//
// Damage is only found at the end, so throw away what was written if the call fails.
pub fn restore<E>(
  manifest: Manifest,
  libraries: [Int],
  source: fn(Int, Int, edit [u8]) -> Int fails E,
  sink: fn([u8]) fails E,
) fails E | Problem {
  // It reads whole shares, and writes as many bytes as the collection had. If what it read was
  // those libraries' shares of a collection of that size, then what it wrote is that collection.
  claim if succeeds { check_restored returned _ }
  claim before check_restored(used, chosen, shares, restored) {
    used == manifest
      and chosen == libraries.first_items(manifest.code.needed)
      and restored.size == manifest.size
      and (every share in shares { share.size == manifest.share_size() })
      and every collection: List<u8> {
        if collection.size == manifest.size
            and are_shares(manifest.code, chosen, collection, shares) {
          restored.bytes == collection
        }
      }
  }

  code = manifest.code
  check_libraries(code, libraries)

  chosen = libraries[..code.needed]
  solver = Solver.new(code, chosen)
  data_blocks = code.data_blocks()
  var collection = Stream.new(), shares = List.filled(code.needed, Stream.new())
  var blocks = Blocks.new(data_blocks + code.needed * code.helpers, stripe_width(manifest, 0))
  var done = 0
  spec var padded: [u8] = []
  while done < manifest.sliver_size() {
    invariant is_between_stripes(manifest, done)
      and blocks.count == data_blocks + code.needed * code.helpers
    invariant is_restored(code, chosen, shares, padded, done)
    invariant collection.bytes == padded.first_items(manifest.size)
    decreases manifest.sliver_size() - done

    width = stripe_width(manifest, done)
    blocks.narrow(width)
    spec earlier = shares
    if read_stripe(chosen, edit shares, edit blocks, data_blocks, code.helpers, source)
        is some(library) {
      fail Problem.short_share(library)
    }

    spec before = blocks
    solver.solve(edit blocks)
    proof restored_grows(code, chosen, earlier, shares, padded, before, blocks, done)
    prove padded.size < manifest.size
    spec padded = padded + blocks.span(0, data_blocks)

    // This leaves out the last stripe's padding.
    collection.write(blocks.span(0, data_blocks).first_items(manifest.size - collection.size), sink)
    done += width
  }

  prove every original: List<u8> {
    if original.size == manifest.size and are_shares(code, chosen, original, shares) {
      collection.bytes == original
    }
  } by {
    restored_is_exact(manifest, chosen, shares, padded, original)
  }

  check_restored(manifest, chosen, shares, collection)
}

fn check_libraries(code: Code, libraries: [Int]) fails Problem {
  claim succeeds == (code.are_libraries(libraries) and libraries.size >= code.needed)

  for at, library in libraries {
    invariant code.are_libraries(libraries[..at])

    check_library(code, library)
    if libraries[..at].has(library) { fail :repeated_library(library) }
  }

  if libraries.size < code.needed {
    fail :too_few_shares(given: libraries.size, needed: code.needed)
  }
}

spec fn are_shares(code: Code, chosen: [Int], collection: [u8], shares: [Stream]) -> Bool {
  shares.size == chosen.size
    and every slot, library in chosen { is_share(code, library, collection, shares[slot].bytes) }
}

fn check_restored(manifest: Manifest, chosen: [Int], shares: [Stream], collection: Stream)
    fails Problem {
  proved require manifest.code.are_libraries(chosen) and shares.size == chosen.size
  claim succeeds
    == (lists_collection(manifest, collection.bytes)
      and every slot, library in chosen { lists_share(manifest, library, shares[slot].bytes) })

  for slot, library in chosen { check_share(manifest, library, shares[slot]) }
  if not matches_collection(manifest, collection) { fail :wrong_manifest }
}

// Recovers a stripe's data, in a buffer that has room for it and then holds the chosen shares.
type Solver {
  weights: List<Row>,
  columns: List<Column>,
  chosen: List<Int>,
  code: ProofOnly<Code>,
  equations: ProofOnly<List<Row>>,
}
  claim @is_for(@code, @chosen)

// The blocks that are known about one column of the matrix, and those to be worked out from them.
type Column { known: List<u32>, unknown: List<u32> }

// A column has d entries, and the shares give k equations for them. The other d - k equations say
// what its bottom entries are. Those are zero in the columns on the right, and once these are
// solved, symmetry gives them for the columns on the left.
fn Solver.new(code: Code, chosen: [Int]) -> Solver {
  proved require code.are_libraries(chosen) and chosen.size == code.needed
  claim never panics
  claim result.code == code and result.chosen == chosen

  (k, d) = (code.needed, code.helpers)
  equations = List.filled_by(d, at => {
    if at < k { weights_of(code, chosen[at]) } else { matrix.unit_row(d, at) }
  })

  var columns = List<Column>()
  for column in reverse 0..d {
    invariant columns.size == d - column
      and every at, plan in columns { is_plan(code, d - 1 - at, plan) }

    entries = column_blocks(code, column)
    var known = List.filled_by(k, slot => u32(code.data_blocks() + slot * d + column))
    known.extend(entries[k..])

    // The entries below the diagonal belong to another column too.
    columns.push(Column { known, unknown: copy entries[..min(column + 1, k)] })
  }

  proof codes.shares_are_independent(code, chosen, equations)
  Solver {
    weights: solution(equations),
    columns,
    chosen,
    code: proof_only(code),
    equations: proof_only(equations),
  }
}

fn Solver.solve(self, edit blocks: Blocks) {
  spec first = old blocks
  proved require blocks.count == @code.data_blocks() + @code.needed * @code.helpers
  claim never allocates
  claim never panics
  claim blocks.count == first.count and blocks.width == first.width
  claim every at in 0..blocks.width {
    is_recovered(@code, @chosen, first.section(at), blocks.section(at))
  }

  for done, column in @columns {
    spec index = @code.helpers - 1 - done

    invariant @has_reached(first, blocks, index, 0)

    for row, target in column.unknown {
      invariant @has_reached(first, blocks, index, row)

      spec before = blocks
      proof plan_is_safe(@code, index, column, row)
      blocks.combine(target, @weights[row][..column.known.size], column.known)
      prove every at in 0..blocks.width {
        is_solved(@code, @chosen, first.section(at), blocks.section(at), index, row + 1)
      } by {
        solves_entry(
          self,
          @code,
          @chosen,
          first.section(at),
          before.section(at),
          index,
          column,
          row,
        )
      }
    }
  }

  prove every at in 0..blocks.width {
    is_recovered(@code, @chosen, first.section(at), blocks.section(at))
  } by {
    solving_ends(@code, @chosen, first.section(at), blocks.section(at))
  }
}
