// Small square matrices of weights, as lists of rows. These are worked on once for each stream, and
// never for each byte of it.

part proofs/matrix

import ./field { times }
import ./vectors { dot, entry, term }

pub type Row = List<u8>

// A matrix times a column.
pub spec fn applied(rows: [Row], x: [u8]) -> [u8] {
  opaque

  claim result.size == rows.size
  claim every at, row in rows { result[at] == dot(row, x, x.size) }

  rows.map(row => dot(row, x, x.size))
}

pub spec fn is_zero(vector: [u8]) -> Bool {
  every byte in vector { byte == 0 }
}

pub spec fn is_square(rows: [Row], size: Int) -> Bool {
  rows.size == size and every row in rows { row.size == size }
}

// Only a column of zeros gives zeros.
pub spec fn are_independent(rows: [Row]) -> Bool {
  opaque
  every x: Row {
    if x.size == rows.size and is_zero(applied(rows, x)) { is_zero(x) }
  }
}

// Multiplying by `rows` and then by `inverted` gives any column back.
pub spec fn undoes(inverted: [Row], rows: [Row]) -> Bool {
  opaque
  every x: Row {
    if x.size == rows.size { applied(inverted, applied(rows, x)) == x }
  }
}

pub spec fn is_unit_row(row: [u8], size: Int, one_at: Int) -> Bool {
  row.size == size and every at, weight in row {
    weight == if at == one_at { 1 } else { 0 }
  }
}

// The weights that pick out one value and ignore the rest.
pub fn unit_row(size: Size, one_at: Int) -> Row {
  claim result.size == size
  claim every at, weight in result {
    weight == if at == one_at { 1 } else { 0 }
  }

  List.filled_by(size, at => if at == one_at { 1 } else { 0 })
}

// Gauss-Jordan elimination. Returns none if the rows aren't independent.
pub fn inverse(rows: [Row]) -> List<Row>? {
  require rows.all(row => row.size == rows.size)
  claim if are_independent(rows) { result is not none }
  claim if result is some(inverted) { is_square(inverted, rows.size) and undoes(inverted, rows) }

  // Reducing the left half to the identity turns the right half into the inverse.
  size = rows.size
  var work = List.filled_by(size, at => rows[at] + unit_row(size, at))
  spec start = work
  for column in 0..size {
    // The columns so far are the identity's, and the equations have the solutions that they had.
    invariant is_reduced(work, size, column) and same_solutions(work, start)

    proof if every row in work[column..] { row[column] == 0 } {
      has_no_pivot(rows, start, work, column)
    }

    found = try work[column..].find_where(row => row[column] != 0)
    work.swap(column, column + found)
    spec swapped = work
    eliminate(edit work, column)
    proof elimination_reduces(swapped, work, column)
    proof elimination_keeps_solutions(swapped, work, start, column)
  }

  inverted = work.map(row => copy row[size..])
  proof right_half_undoes(rows, start, work, inverted)
  inverted
}

// Scales a row so that it has 1 on the diagonal, and then clears that column of the other rows.
fn eliminate(edit work: [Row], column: Size) {
  proved require is_reduced(work, work.size, column)
    and column < work.size
    and work[column][column] != 0
  claim is_eliminated(old work, work, column)

  proof field.inverts(work[column][column])
  spec factor = field.inverse(work[column][column])
  scale = field.products[field.inverse(work[column][column])]
  pivot = work[column].map(weight => scale.times(weight))
  prove every at, weight in work[column] { pivot[at] == times(factor, weight) } by {
    field.tables_multiply(factor, weight)
  }

  prove every at in 0..column + 1 {
    pivot[at] == if at == column { 1 } else { 0 }
  }

  for edit row in work { add_multiple(edit row, row[column], pivot) }
  prove every at, row in old work { is_sum(work[at], row, row[column], pivot) }
  work[column] = pivot
}

fn add_multiple(edit row: [u8], factor: u8, other: [u8]) {
  require row.size == other.size
  claim is_sum(row, old row, factor, other)

  products = field.products[factor]
  for at in 0..row.size {
    proof field.tables_multiply(factor, other[at])
    row[at] ^= products.times(other[at])
  }
}
