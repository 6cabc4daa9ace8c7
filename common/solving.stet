part of regenerating

// The arithmetic that works out a stripe, either from shares or from slivers.

// Returns the weights that solve some equations, which the caller has proved to be independent.
fn solution(equations: [Row]) -> List<Row> {
  proved require equations.size <= 256 and matrix.is_square(equations, equations.size)
  proved require matrix.are_independent(equations)
  claim never panics
  claim matrix.is_square(result, equations.size) and matrix.undoes(result, equations)

  // allow(slow-guard): the rows' sizes are checked once for a whole stream.
  matrix.inverse(equations) else panic("the equations are independent")
}

// Recovers a stripe's data, in a buffer that has room for it and then holds the chosen shares.
type Solver {
  weights: List<Row>,
  columns: List<Column>,
  chosen: List<Int>,
  code: ProofOnly<Code>,
  equations: ProofOnly<List<Row>>,
}
  claim @is_for(@code, @chosen)

// The blocks that are known about one column of the matrix, and those to be worked out from them.
type Column { known: List<u32>, unknown: List<u32> }

// A column has d entries, and the shares give k equations for them. The other d - k equations say
// what its bottom entries are. Those are zero in the columns on the right, and once these are
// solved, symmetry gives them for the columns on the left.
fn Solver.new(code: Code, chosen: [Int]) -> Solver {
  proved require code.are_libraries(chosen) and chosen.size == code.needed
  claim never panics
  claim result.code == code and result.chosen == chosen

  (k, d) = (code.needed, code.helpers)
  equations = List.filled_by(d, at => {
    if at < k { weights_of(code, chosen[at]) } else { matrix.unit_row(d, at) }
  })

  var columns = List<Column>()
  for column in reverse 0..d {
    invariant columns.size == d - column
      and every at, plan in columns { is_plan(code, d - 1 - at, plan) }

    entries = column_blocks(code, column)
    var known = List.filled_by(k, slot => u32(code.data_blocks() + slot * d + column))
    known.extend(entries[k..])

    // The entries below the diagonal belong to another column too.
    columns.push(Column { known, unknown: copy entries[..min(column + 1, k)] })
  }

  proof codes.shares_are_independent(code, chosen, equations)
  Solver {
    weights: solution(equations),
    columns,
    chosen,
    code: proof_only(code),
    equations: proof_only(equations),
  }
}

fn Solver.solve(self, edit blocks: Blocks) {
  spec first = old blocks
  proved require blocks.count == @code.data_blocks() + @code.needed * @code.helpers
  claim never allocates
  claim never panics
  claim blocks.count == first.count and blocks.width == first.width
  claim every at in 0..blocks.width {
    is_recovered(@code, @chosen, first.section(at), blocks.section(at))
  }

  for done, column in @columns {
    spec index = @code.helpers - 1 - done

    invariant @has_reached(first, blocks, index, 0)

    for row, target in column.unknown {
      invariant @has_reached(first, blocks, index, row)

      spec before = blocks
      proof plan_is_safe(@code, index, column, row)
      blocks.combine(target, @weights[row][..column.known.size], column.known)
      prove every at in 0..blocks.width {
        is_solved(@code, @chosen, first.section(at), blocks.section(at), index, row + 1)
      } by {
        solves_entry(
          self,
          @code,
          @chosen,
          first.section(at),
          before.section(at),
          index,
          column,
          row,
        )
      }
    }
  }

  prove every at in 0..blocks.width {
    is_recovered(@code, @chosen, first.section(at), blocks.section(at))
  } by {
    solving_ends(@code, @chosen, first.section(at), blocks.section(at))
  }
}

// Works out a stripe of the lost share, from the blocks that the helpers sent.
fn rebuild_stripe(edit blocks: Blocks, weights: [Row], sources: [u32]) {
  proved require weights.size <= 256 and blocks.count == 2 * weights.size
  proved require matrix.is_square(weights, weights.size) and are_first_blocks(sources, weights.size)
  claim never allocates
  claim never panics
  claim blocks.count == old blocks.count and blocks.width == old blocks.width
  claim every at in 0..blocks.width {
    is_applied(weights, (old blocks).section(at), blocks.section(at), weights.size)
  }

  for row, factors in weights {
    invariant every at in 0..blocks.width {
      is_applied(weights, (old blocks).section(at), blocks.section(at), row)
    }

    spec before = blocks
    blocks.combine(u32(weights.size + row), factors, sources)
    prove every at in 0..blocks.width {
      is_applied(weights, (old blocks).section(at), blocks.section(at), row + 1)
    } by {
      applies_row(weights, (old blocks).section(at), before.section(at), row, sources)
    }
  }
}

fn first_blocks(count: Size) -> List<u32> {
  claim are_first_blocks(result, count)

  List.filled_by(count, at => u32(at))
}

spec fn are_first_blocks(blocks: [u32], count: Int) -> Bool {
  blocks.size == count and every at, block in blocks { block == at }
}
