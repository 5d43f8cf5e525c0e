// Arithmetic in GF(256), the finite field whose elements are bytes. Adding and subtracting are both
// exclusive or, and every byte but 0 has an inverse, so a weighted sum of values takes no more room
// than one value, and can be solved exactly.

must only panic explicitly

pub type Nonzero = u8 where it != 0

// Multiplies modulo x^8 + x^4 + x^3 + x^2 + 1.
pub fn multiply(a: u8, b: u8) -> u8 {
  var product: u8 = 0, doubled = b
  for bit in 0..8 {
    if ((a >> bit) & 1) == 1 { product ^= doubled }
    doubled = (doubled <<% 1) ^ (if doubled >= 0x80 { 0x1d } else { 0 })
  }

  product
}

// Returns a^254, since a^255 is 1.
pub fn inverse(a: Nonzero) -> u8 {
  var product: u8 = 1, square: u8 = a
  for _ in 1..8 {
    square = multiply(square, square)
    product = multiply(product, square)
  }

  product
}

// Adds factor * value to sum, byte by byte.
pub inline fn add_multiple<n>(edit sum: [u8; n], factor: u8, value: [u8; n]) {
  tested claim every k in 0..n { sum[k] == (old sum)[k] ^ multiply(factor, value[k]) }

  if factor == 1 { add(edit sum, value) } else { add_by_nibbles(edit sum, factor, value) }
}

pub inline fn add<n>(edit sum: [u8; n], value: [u8; n]) {
  for k in 0..n { sum[k] ^= value[k] }
}

// A table of 16 bytes is read by one vector shuffle, so this multiplies a whole vector at a time.
simd fn add_by_nibbles<n>(edit sum: [u8; n], factor: u8, value: [u8; n]) {
  var low = nibble_products[factor].low, high = nibble_products[factor].high
  for k in 0..n { sum[k] ^= low[value[k] & 15] ^ high[value[k] >> 4] }
}

// One factor's products with each low half of a byte, and with each high half.
data NibbleProducts { low: [u8; 16], high: [u8; 16] }

const nibble_products = all_nibble_products()

fn all_nibble_products() -> [NibbleProducts; 256] {
  var all = [NibbleProducts { low: [0; 16], high: [0; 16] }; 256]
  for factor in 0..256 {
    for nibble in 0..16 {
      all[factor].low[nibble] = multiply(u8(factor), u8(nibble))
      all[factor].high[nibble] = multiply(u8(factor), u8(nibble * 16))
    }
  }

  all
}
