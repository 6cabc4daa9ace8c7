// Arithmetic on bytes as the field GF(2^8), modulo x^8 + x^4 + x^3 + x^2 + 1. Adding and
// subtracting are both `^`.

// Multiplies by x.
fn doubled(a: u8) -> u8 {
  (a <<% 1) ^ (if a >= 0x80 { 0x1d } else { 0 })
}

pub fn multiply(a: u8, b: u8) -> u8 {
  var product: u8 = 0, shifted = a
  for bit in 0..8 {
    product ^= if (b >> bit) & 1 == 1 { shifted } else { 0 }
    shifted = doubled(shifted)
  }

  product
}

// Every byte but 0 has a^255 == 1, so its inverse is a^254, which is a^2 * a^4 * … * a^128.
pub fn inverse(a: u8) -> u8 {
  require a != 0

  var product: u8 = 1, square = a
  for _ in 0..7 {
    square = multiply(square, square)
    product = multiply(product, square)
  }

  product
}

// One factor's products with each low half and each high half of a byte. A table of 16 bytes can be
// read for a whole vector by one shuffle.
pub data Products { low: [u8; 16], high: [u8; 16] }

// Indexed by the factor.
pub const products = all_products()

fn all_products() -> [Products; 256] {
  claim every factor, table in result { is_table_of(table, u8(factor), 16) }

  var tables = [Products { low: [0; 16], high: [0; 16] }; 256]
  for factor, edit table in tables {
    for half in 0..16 {
      invariant is_table_of(table, u8(factor), half)

      table.low[half] = multiply(u8(factor), u8(half))
      table.high[half] = multiply(u8(factor), u8(half * 16))
    }
  }

  tables
}

pub inline fn Products.times(self, byte: u8) -> u8 { @low[byte & 15] ^ @high[byte >> 4] }

pub proof fn is_a_field(a: u8, b: u8, c: u8) {
  claim multiply(a, 1) == a
  claim multiply(a, b) == multiply(b, a) by bits
  claim multiply(a, b ^ c) == multiply(a, b) ^ multiply(a, c) by bits
  claim multiply(a, multiply(b, c)) == multiply(multiply(a, b), c) by bits
  claim if a != 0 { multiply(a, inverse(a)) == 1 } by bits
}

// `multiply`, for claims. The prover works from its laws, and stays out of its loop.
pub spec fn times(a: u8, b: u8) -> u8 {
  opaque
  multiply(a, b)
}

pub proof fn commutes(a: u8, b: u8) {
  about times(a, b)
  claim times(a, b) == times(b, a) by { is_a_field(a, b, 0) }
}

pub proof fn has_zero_and_one(a: u8, b: u8) {
  about times(a, b)
  claim if a == 1 { times(a, b) == b }
  claim if b == 1 { times(a, b) == a }
  claim (times(a, b) == 0) == (a == 0 or b == 0)
}

pub proof fn distributes(a: u8, b: u8, c: u8) {
  claim times(a, b ^ c) == times(a, b) ^ times(a, c)
  claim times(b ^ c, a) == times(b, a) ^ times(c, a)

  is_a_field(a, b, c)
}

pub proof fn regroups(a: u8, b: u8, c: u8) {
  claim times(a, times(b, c)) == times(times(a, b), c)
  claim times(a, times(b, c)) == times(b, times(a, c))

  is_a_field(a, b, c)
  is_a_field(b, a, c)
}

// `inverse`, for claims.
pub spec fn reciprocal(a: u8) -> u8 {
  opaque
  if a == 0 { 0 } else { inverse(a) }
}

pub proof fn inverts(a: u8) {
  require a != 0
  claim reciprocal(a) == inverse(a) and times(inverse(a), a) == 1

  is_a_field(a, 0, 0)
}

pub proof fn tables_multiply(a: u8, b: u8) {
  claim products[a].times(b) == times(a, b)

  prove is_table_of(products[a], a, 16)
  prove b == (b & 15) ^ u8((b >> 4) * 16)

  distributes(a, b & 15, u8((b >> 4) * 16))
}

spec fn is_table_of(table: Products, factor: u8, halves: Int) -> Bool {
  halves <= 16 and every half in 0..halves {
    table.low[half] == times(factor, u8(half)) and table.high[half] == times(factor, u8(half * 16))
  }
}
