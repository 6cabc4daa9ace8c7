import random

test "rows are swapped when a pivot is zero" {
  expect inverse([[0, 2], [1, 0]]) == [[0, 1], [0x8e, 0]]
}

test "dependent rows have no inverse" {
  expect inverse([[1, 2], [2, 4]]) is none
  expect inverse([[0]]) is none
}

test "a matrix times its inverse is the identity" (seed: u32) {
  var rng = random.new(seed)
  size = rng.between(1, 8)

  // Adding multiples of rows to other rows, and shuffling them, keeps them independent.
  var rows = List.filled_by(size, at => unit_row(size, at))
  for _ in 0..size * size {
    (to, from) = (rng.below(size), rng.below(size))
    if to != from {
      add_multiple(edit rows[to], u8(rng.below(256)), copy rows[from])
    }
  }

  rng.shuffle(edit rows)
  inverted = inverse(rows) else panic("the rows are independent")
  for i in 0..size {
    for j in 0..size {
      var sum: u8 = 0
      for at in 0..size { sum ^= field.multiply(rows[i][at], inverted[at][j]) }
      expect sum == if i == j { 1 } else { 0 }
    }
  }
}
