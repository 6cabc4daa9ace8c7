// Arithmetic on bytes as the field GF(2^8), modulo x^8 + x^4 + x^3 + x^2 + 1. Adding and
// subtracting are both `^`.

// Multiplies by x.
fn doubled(a: u8) -> u8 {
  (a <<% 1) ^ (if a >= 0x80 { 0x1d } else { 0 })
}

pub fn multiply(a: u8, b: u8) -> u8 {
  var product: u8 = 0, shifted = a
  for bit in 0..8 {
    product ^= if (b >> bit) & 1 == 1 { shifted } else { 0 }
    shifted = doubled(shifted)
  }

  product
}

// Every byte but 0 has a^255 == 1, so its inverse is a^254, which is a^2 * a^4 * … * a^128.
pub fn inverse(a: u8) -> u8 {
  require a != 0

  var product: u8 = 1, square = a
  for _ in 0..7 {
    square = multiply(square, square)
    product = multiply(product, square)
  }

  product
}

// One factor's products with each low half and each high half of a byte. A table of 16 bytes can be
// read for a whole vector by one shuffle.
pub data Products { low: [u8; 16], high: [u8; 16] }

// Indexed by the factor.
pub const products = all_products()

fn all_products() -> [Products; 256] {
  var tables = [Products { low: [0; 16], high: [0; 16] }; 256]
  for factor, edit table in tables {
    for half in 0..16 {
      table.low[half] = multiply(u8(factor), u8(half))
      table.high[half] = multiply(u8(factor), u8(half * 16))
    }
  }

  tables
}

pub inline fn Products.times(self, byte: u8) -> u8 { @low[byte & 15] ^ @high[byte >> 4] }

pub proof fn is_a_field(a: u8, b: u8, c: u8) {
  claim multiply(a, 1) == a
  claim multiply(a, b) == multiply(b, a) by bits
  claim multiply(a, b ^ c) == multiply(a, b) ^ multiply(a, c) by bits
  claim multiply(a, multiply(b, c)) == multiply(multiply(a, b), c) by bits
  claim if a != 0 { multiply(a, inverse(a)) == 1 } by bits
}
