// Small square matrices of weights, as lists of rows. These are worked on once for each stream, and
// never for each byte of it.
import ./field

pub type Row = List<u8>

// The weights that pick out one value and ignore the rest.
pub fn unit_row(size: Size, one_at: Int) -> Row {
  List.filled_by(size, at => if at == one_at { 1 } else { 0 })
}

// Gauss-Jordan elimination. Returns none if the rows aren't independent.
pub fn inverse(rows: [Row]) -> List<Row>? {
  require rows.all(row => row.size == rows.size)

  // Reducing the left half to the identity turns the right half into the inverse.
  size = rows.size
  var work = List.filled_by(size, at => rows[at] + unit_row(size, at))
  for column in 0..size {
    found = try work[column..].find_where(row => row[column] != 0)
    work.swap(column, column + found)
    scale = field.products[field.inverse(work[column][column])]
    pivot = work[column].map(weight => scale.times(weight))
    for edit row in work { add_multiple(edit row, row[column], pivot) }
    work[column] = pivot
  }

  work.map(row => copy row[size..])
}

fn add_multiple(edit row: [u8], factor: u8, other: [u8]) {
  require row.size == other.size

  products = field.products[factor]
  for at in 0..row.size { row[at] ^= products.times(other[at]) }
}
