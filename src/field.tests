// These are from the table of powers that QR codes use, which have the same field.
test multiply {
  0x80, 0x02 => 0x1d
  0x1d, 0x1d => 0x4c
  0x8e, 0x02 => 0x01
  0xff, 0x00 => 0x00
}

test "every byte but 0 has an inverse" {
  for a in 1..256 { expect multiply(u8(a), inverse(u8(a))) == 1 }
}

test "the tables give every product, in either order" {
  for a in 0..256 {
    for b in 0..256 { expect products[a].times(u8(b)) == multiply(u8(b), u8(a)) }
  }
}

test "products regroup, and distribute over sums" (a: u8, b: u8, c: u8) {
  expect multiply(a, multiply(b, c)) == multiply(multiply(a, b), c)
  expect multiply(a, b ^ c) == multiply(a, b) ^ multiply(a, c)
}
