// Slow shares and slivers that follow the paper and docs/format.md, one matrix of bytes at a
// time. This has no code in common with the package.

// Multiplies two polynomials over bits, and then takes the remainder.
fn times(a: Int, b: Int) -> Int {
  var product = 0
  for bit in 0..8 {
    if (b >> bit) & 1 == 1 { product ^= a << bit }
  }

  for bit in reverse 8..15 {
    if (product >> bit) & 1 == 1 { product ^= 0x11d << (bit - 8) }
  }

  product
}

fn divided(a: Int, b: Int) -> Int {
  for quotient in 0..256 {
    if times(quotient, b) == a { return quotient }
  }

  panic("division by zero")
}

fn weight(k: Int, d: Int, library: Int, row: Int) -> Int {
  var above = 1, below = 1
  for point in 0..(if row < k { k } else { d }) {
    if point != row {
      (above, below) = (times(above, library ^ point), times(below, row ^ point))
    }
  }

  divided(above, below)
}

// The matrix that's made of one byte from each of a stripe's blocks.
fn matrix_at(k: Int, d: Int, stripe: [u8], width: Int, lane: Int) -> List<List<Int>> {
  var matrix = List.filled(d, List.filled(d, 0)), at = lane
  for row in 0..k {
    for column in row..d {
      byte = if at < stripe.size { Int(stripe[at]) } else { 0 }
      matrix[row][column] = byte
      matrix[column][row] = byte
      at += width
    }
  }

  matrix
}

pub fn share(k: Int, d: Int, block_size: Int, library: Int, collection: [u8]) -> List<u8> {
  entries = k * (k + 1) / 2 + k * (d - k)
  weights = List.filled_by(d, row => weight(k, d, library, row))
  var out = List<u8>()
  for stripe in collection.chunks(entries * block_size) {
    width = stripe.size.ceil_div(entries)
    matrices = List.filled_by(width, lane => matrix_at(k, d, stripe, width, lane))
    for column in 0..d {
      for matrix in matrices {
        var sum = 0
        for row in 0..d { sum ^= times(weights[row], matrix[row][column]) }
        out.push(u8(sum))
      }
    }
  }

  out
}

// This is worked out from the collection, where the package works from the helper's share.
pub fn sliver(
  k: Int,
  d: Int,
  block_size: Int,
  helper: Int,
  lost: Int,
  collection: [u8],
) -> List<u8> {
  entries = k * (k + 1) / 2 + k * (d - k)
  left = List.filled_by(d, row => weight(k, d, helper, row))
  right = List.filled_by(d, column => weight(k, d, lost, column))
  var out = List<u8>()
  for stripe in collection.chunks(entries * block_size) {
    width = stripe.size.ceil_div(entries)
    for lane in 0..width {
      var sum = 0
      for row, cells in matrix_at(k, d, stripe, width, lane) {
        for column, cell in cells { sum ^= times(times(left[row], cell), right[column]) }
      }

      out.push(u8(sum))
    }
  }

  out
}
