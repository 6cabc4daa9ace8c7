part of regenerating

// The equations for a column of M: the chosen libraries' weights, and then unit rows.
spec fn are_equations(code: Code, chosen: [Int], equations: [Row]) -> Bool {
  chosen.size == code.needed and equations.size == code.helpers and every at, row in equations {
    if at < code.needed {
      row == code.weights(chosen[at])
    } else {
      matrix.is_unit_row(row, code.helpers, at)
    }
  }
}

// Where a column's known and unknown entries are in the buffer.
spec fn is_plan(code: Code, column: Int, plan: Column) -> Bool {
  (k, d) = (code.needed, code.helpers)
  plan.known.size == (if column < k { d } else { k })
    and plan.unknown.size == min(column + 1, k)
    and (every row, block in plan.unknown { block == position(code, row, column) })
    and every row, block in plan.known {
      block
        == if row < k { code.data_blocks() + row * d + column } else { position(code, row, column) }
    }
}

spec fn Solver.is_for(self, code: Code, chosen: [Int]) -> Bool {
  @columns.size == code.helpers
    and matrix.is_square(@weights, code.helpers)
    and are_equations(code, chosen, @equations)
    and matrix.undoes(@weights, @equations)
    and every at, plan in @columns { is_plan(code, code.helpers - 1 - at, plan) }
}

// After its room for the data, a cross section has each chosen library's row of that data.
spec fn holds_rows(code: Code, chosen: [Int], section: [u8], data: [u8]) -> Bool {
  opaque
  (size, d) = (code.data_blocks(), code.helpers)
  data.size == size and section.size == size + chosen.size * d and every slot, library in chosen {
    every column in 0..d {
      entry(section, size + slot * d + column) == row_of(code, library, data)[column]
    }
  }
}

// The section has the data's entries in the columns right of `column`, and in its first `rows`.
spec fn has_entries(code: Code, section: [u8], data: [u8], column: Int, rows: Int) -> Bool {
  every top in 0..code.needed {
    every right in top..code.helpers {
      if right > column or (right == column and top < rows) {
        entry(section, position(code, top, right)) == entry(data, position(code, top, right))
      }
    }
  }
}

// Whatever data the shares were made from, it has been worked out this far.
spec fn is_solved(
  code: Code,
  chosen: [Int],
  first: [u8],
  now: [u8],
  column: Int,
  rows: Int,
) -> Bool {
  opaque
  now.size == first.size and every data: List<u8> {
    if holds_rows(code, chosen, first, data) {
      holds_rows(code, chosen, now, data) and has_entries(code, now, data, column, rows)
    }
  }
}

spec fn is_recovered(code: Code, chosen: [Int], first: [u8], now: [u8]) -> Bool {
  opaque
  every data: List<u8> {
    if holds_rows(code, chosen, first, data) { now.first_items(data.size) == data }
  }
}

proof fn solving_ends(code: Code, chosen: [Int], first: [u8], now: [u8]) {
  require is_solved(code, chosen, first, now, -1, 0)
  claim is_recovered(code, chosen, first, now)

  prove every data: List<u8> {
    if holds_rows(code, chosen, first, data) { now.first_items(data.size) == data }
  } by {
    codes.covers_data(code, now, data)
  }
}

proof fn plan_is_safe(code: Code, column: Int, plan: Column, row: Int) {
  require is_plan(code, column, plan), 0 <= column < code.helpers, 0 <= row < plan.unknown.size
  claim plan.unknown[row] < code.data_blocks()
  claim every block in plan.known {
    block != plan.unknown[row] and block < code.data_blocks() + code.needed * code.helpers
  }

  codes.is_in_data(code, row, column)
  prove every at, block in plan.known {
    block != plan.unknown[row] and block < code.data_blocks() + code.needed * code.helpers
  } by {
    if at >= code.needed { codes.positions_rise(code, row, column, column, at) }
  }
}

proof fn solves_entry(
  solver: Solver,
  code: Code,
  chosen: [Int],
  first: [u8],
  now: [u8],
  column: Int,
  plan: Column,
  row: Int,
) {
  require solver.is_for(code, chosen),
    is_plan(code, column, plan),
    is_solved(code, chosen, first, now, column, row)
  require 0 <= column < code.helpers, 0 <= row < plan.unknown.size, plan.unknown[row] < now.size

  spec next = combined(now, plan.unknown[row], solver.weights[row][..plan.known.size], plan.known)
  claim is_solved(code, chosen, first, next, column, row + 1)

  codes.is_in_data(code, row, column)
  prove every data: List<u8> {
    if holds_rows(code, chosen, first, data) {
      holds_rows(code, chosen, next, data) and has_entries(code, next, data, column, row + 1)
    }
  } by {
    finds_entry(solver, code, chosen, now, data, column, plan, row)
    stores_entry(code, chosen, now, next, data, column, row)
  }
}

proof fn finds_entry(
  solver: Solver,
  code: Code,
  chosen: [Int],
  now: [u8],
  data: [u8],
  column: Int,
  plan: Column,
  row: Int,
) {
  require solver.is_for(code, chosen), is_plan(code, column, plan)
  require holds_rows(code, chosen, now, data), has_entries(code, now, data, column, row)
  require 0 <= column < code.helpers, 0 <= row < plan.unknown.size

  spec count = plan.known.size
  claim dot(solver.weights[row][..count], picked(now, plan.known), count)
    == entry(data, position(code, row, column))

  (k, d) = (code.needed, code.helpers)
  unknowns = column_of(code, data, column)
  results = applied(solver.equations, unknowns)
  prove every at in 0..d { results[at] == entry(picked(now, plan.known), at) } by {
    if at < k {
      prove results[at] == row_of(code, chosen[at], data)[column]
    } else {
      vectors.one_term(solver.equations[at], unknowns, d, at)
      prove if column < k {
        entry(now, position(code, column, at)) == entry(data, position(code, column, at))
      }
    }
  }

  vectors.zero_tail(solver.weights[row], results, count, d)
  vectors.same_terms(
    solver.weights[row][..count],
    picked(now, plan.known),
    solver.weights[row],
    results,
    count,
  )
}

proof fn stores_entry(
  code: Code,
  chosen: [Int],
  now: [u8],
  next: [u8],
  data: [u8],
  column: Int,
  row: Int,
) {
  spec target = position(code, row, column)

  require holds_rows(code, chosen, now, data), has_entries(code, now, data, column, row)
  require row <= column,
    0 <= target < min(code.data_blocks(), now.size),
    next == now.with_item_at(target, entry(data, target))

  claim holds_rows(code, chosen, next, data) and has_entries(code, next, data, column, row + 1)
}

spec fn Solver.has_reached(self, first: Blocks, now: Blocks, column: Int, rows: Int) -> Bool {
  now.count == first.count and now.width == first.width and every at in 0..now.width {
    is_solved(@code, @chosen, first.section(at), now.section(at), column, rows)
  }
}

// A cross section of the buffer still has its slivers' bytes, and then the first `rows` entries of
// the weights times those.
spec fn is_applied(weights: [Row], before: [u8], after: [u8], rows: Int) -> Bool {
  count = weights.size
  before.size == 2 * count
    and after.size == before.size
    and after[..count] == before[..count]
    and every row in 0..rows {
      entry(after, count + row) == entry(applied(weights, before[..count]), row)
    }
}

proof fn applies_row(weights: [Row], first: [u8], now: [u8], row: Int, sources: [u32]) {
  spec count = weights.size

  require is_applied(weights, first, now, row), 0 <= row < count
  require matrix.is_square(weights, count), are_first_blocks(sources, count)

  claim is_applied(weights, first, combined(now, count + row, weights[row], sources), row + 1)

  prove picked(now, sources) == now[..count]
}
