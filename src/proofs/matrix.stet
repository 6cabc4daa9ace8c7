part of matrix

// Each row of the work is an equation in twice as many unknowns as there are rows. At first, the
// solutions are a column x followed by `rows` times x. No step changes them.

spec fn is_sum(sum: [u8], a: [u8], factor: u8, b: [u8]) -> Bool {
  sum.size == b.size and every at in 0..sum.size { sum[at] == entry(a, at) ^ times(factor, b[at]) }
}

spec fn solves(work: [Row], z: [u8]) -> Bool {
  every row in work { dot(row, z, 2 * work.size) == 0 }
}

spec fn same_solutions(a: [Row], b: [Row]) -> Bool {
  opaque
  every z: Row { solves(a, z) == solves(b, z) }
}

spec fn is_beside_identity(start: [Row], rows: [Row]) -> Bool {
  size = rows.size
  is_square(rows, size) and start.size == size and every at, row in start {
    row.size == 2 * size and every column in 0..2 * size {
      row[column]
        == if column < size { rows[at][column] } else if column == size + at { 1 } else { 0 }
    }
  }
}

// The first `done` columns are those of the identity.
spec fn is_reduced(work: [Row], size: Int, done: Int) -> Bool {
  work.size == size and done <= size and every at, row in work {
    row.size == 2 * size and every column in 0..done {
      row[column] == if column == at { 1 } else { 0 }
    }
  }
}

spec fn is_eliminated(before: [Row], after: [Row], column: Int) -> Bool {
  0 <= column < before.size
    and after.size == before.size
    and entry(before[column], column) != 0
    and is_sum(after[column], [], field.inverse(entry(before[column], column)), before[column])
    and every at, row in before {
      at == column or is_sum(after[at], row, entry(row, column), after[column])
    }
}

proof fn elimination_reduces(before: [Row], after: [Row], column: Int) {
  require is_eliminated(before, after, column), is_reduced(before, before.size, column)
  claim is_reduced(after, before.size, column + 1)

  field.inverts(entry(before[column], column))
  prove every at in 0..column + 1 {
    after[column][at] == if at == column { 1 } else { 0 }
  }

  prove every at, row in after { at == column or row[column] == 0 }
  prove every at, row in after {
    every earlier in 0..column { row[earlier] == before[at][earlier] }
  }
}

proof fn elimination_keeps_solutions(before: [Row], after: [Row], start: [Row], column: Int) {
  require is_eliminated(before, after, column), same_solutions(before, start)
  require every row in before { row.size == 2 * before.size }
  claim same_solutions(after, start)

  prove every z: Row { solves(after, z) == solves(before, z) } by {
    keeps_solution(before, after, column, z)
  }
}

proof fn keeps_solution(before: [Row], after: [Row], column: Int, z: [u8]) {
  require is_eliminated(before, after, column)
  require every row in before { row.size == 2 * before.size }
  claim solves(after, z) == solves(before, z)

  count = 2 * before.size
  pivot = after[column]
  field.inverts(entry(before[column], column))
  vectors.is_linear(
    pivot,
    [],
    field.inverse(entry(before[column], column)),
    before[column],
    z,
    count,
  )
  vectors.one_term([], z, count, -1)
  prove every at, row in before {
    if at != column and dot(pivot, z, count) == 0 { dot(after[at], z, count) == dot(row, z, count) }
  } by {
    vectors.is_linear(after[at], row, entry(row, column), pivot, z, count)
  }
}

proof fn first_solutions(rows: [Row], start: [Row], x: [u8], y: [u8]) {
  require is_beside_identity(start, rows), x.size == rows.size, y.size == rows.size
  claim solves(start, x + y) == (applied(rows, x) == y)

  size = rows.size
  prove every at, row in start { dot(row, x + y, 2 * size) == applied(rows, x)[at] ^ y[at] } by {
    vectors.splits(row, x + y, size, size)
    vectors.same_terms(row, x + y, rows[at], x, size)
    vectors.one_term(row[size..], (x + y)[size..], size, at)
  }

  // Adding and subtracting are the same.
  prove every at, row in start {
    (dot(row, x + y, 2 * size) == 0) == (applied(rows, x)[at] == y[at])
  }
}

// A column with no pivot is a sum of multiples of the earlier ones.
proof fn has_no_pivot(rows: [Row], start: [Row], work: [Row], column: Int) {
  require is_beside_identity(start, rows),
    is_reduced(work, rows.size, column),
    same_solutions(work, start)
  require 0 <= column < rows.size <= 1 << 47, every row in work[column..] { row[column] == 0 }
  claim not are_independent(rows)

  size = rows.size
  x = range_list(0, size).map(at => if at == column { u8(1) } else { work[at][column] })
  y = repeated_byte(0, size)
  prove every at in column..size { work[at][column] == 0 } by {
    prove work[column..][at - column] == work[at]
  }

  prove every at, row in work { dot(row, x + y, 2 * size) == 0 } by {
    vectors.zero_tail(row, x + y, column + 1, 2 * size)
    vectors.one_term(row, x + y, column, at)

    // The column's own term cancels the earlier ones.
    prove term(row, x + y, column) == row[column]
    prove dot(row, x + y, column) == row[column] by {
      if at < column { prove term(row, x + y, at) == row[column] } else { prove row[column] == 0 }
    }

    prove dot(row, x + y, column + 1) == 0
  }

  prove solves(work, x + y)
  prove solves(start, x + y)
  first_solutions(rows, start, x, y)
  prove is_zero(applied(rows, x)) and x[column] == 1
}

proof fn right_half_undoes(rows: [Row], start: [Row], work: [Row], inverted: [Row]) {
  require is_beside_identity(start, rows),
    is_reduced(work, rows.size, rows.size),
    same_solutions(work, start)
  require inverted.size == rows.size <= 1 << 47,
    every at, row in work { inverted[at] == row[rows.size..] }
  claim undoes(inverted, rows)

  size = rows.size
  prove every x: Row {
    if x.size == size { applied(inverted, applied(rows, x)) == x }
  } by {
    y = applied(rows, x)
    first_solutions(rows, start, x, y)
    prove solves(work, x + y)
    prove (x + y)[size..] == y
    prove every at, row in work { dot(inverted[at], y, size) == x[at] } by {
      vectors.splits(row, x + y, size, size)
      vectors.one_term(row, x + y, size, at)
      prove dot(row, x + y, size) == x[at]
      prove dot(row, x + y, 2 * size) == 0
    }
  }
}
