// Arithmetic in GF(256), the finite field whose elements are bytes. Adding and subtracting are both
// exclusive or, and every byte but 0 has an inverse, so a weighted sum of values takes no more room
// than one value, and can be solved exactly.

part proofs/field_laws

must only panic explicitly

pub type Nonzero = u8 where it != 0

// Multiplies modulo x^8 + x^4 + x^3 + x^2 + 1.
pub fn multiply(a: u8, b: u8) -> u8 {
  claim result == product(a, b) by bits

  var total: u8 = 0, doubled = b
  for bit in 0..8 {
    if ((a >> bit) & 1) == 1 { total ^= doubled }
    doubled = (doubled <<% 1) ^ (if doubled >= 0x80 { 0x1d } else { 0 })
  }

  total
}

// What a product is: long multiplication of polynomials, and then long division.
pub spec fn product(a: u8, b: u8) -> u8 {
  opaque

  var wide: u32 = 0
  for bit in 0..8 {
    if ((b >> bit) & 1) == 1 { wide ^= u32(a) <<% bit }
  }

  for bit in reverse 0..7 {
    if ((wide >> (bit + 8)) & 1) == 1 { wide ^= u32(0x11d) <<% bit }
  }

  u8.wrap(wide)
}

// Returns a^254, since a^255 is 1.
pub fn inverse(a: Nonzero) -> u8 {
  var power: u8 = 1, square: u8 = a
  for _ in 1..8 {
    square = multiply(square, square)
    power = multiply(power, square)
  }

  power
}

// Adds factor * value to sum, byte by byte.
pub inline fn add_multiple<n>(edit sum: [u8; n], factor: u8, value: [u8; n]) {
  claim every k in 0..n { sum[k] == (old sum)[k] ^ product(factor, value[k]) }

  prove every byte: u8 { product(1, byte) == byte } by { identities(byte) }
  if factor == 1 { add(edit sum, value) } else { add_by_nibbles(edit sum, factor, value) }
}

pub inline fn add<n>(edit sum: [u8; n], value: [u8; n]) {
  claim every k in 0..n { sum[k] == (old sum)[k] ^ value[k] }

  for k in 0..n { sum[k] ^= value[k] }
}

// A table of 16 bytes is read by one vector shuffle, so this multiplies a whole vector at a time.
simd fn add_by_nibbles<n>(edit sum: [u8; n], factor: u8, value: [u8; n]) {
  claim every k in 0..n { sum[k] == (old sum)[k] ^ product(factor, value[k]) }

  var low = nibble_table.rows[factor].low, high = nibble_table.rows[factor].high
  prove every byte: u8 { low[byte & 15] ^ high[byte >> 4] == product(factor, byte) } by {
    distributes(factor, byte & 15, (byte >> 4) * 16)
  }

  for k in 0..n { sum[k] ^= low[value[k] & 15] ^ high[value[k] >> 4] }
}

// One factor's products with each low half of a byte, and with each high half.
data NibbleProducts { low: [u8; 16], high: [u8; 16] }

// The first `count` nibbles have their products with this factor.
spec fn NibbleProducts.are_for(self, factor: u8, count: Int) -> Bool {
  require count <= 16

  every nibble in 0..count {
    @low[nibble] == product(factor, u8(nibble))
      and @high[nibble] == product(factor, u8(nibble * 16))
  }
}

type NibbleTable { rows: [NibbleProducts; 256] }
  claim every factor in 0..256 { @rows[factor].are_for(u8(factor), 16) }

const nibble_table = NibbleTable.new()

fn NibbleTable.new() -> NibbleTable {
  var rows = [NibbleProducts { low: [0; 16], high: [0; 16] }; 256]
  for factor in 0..256 {
    invariant every done in 0..factor { rows[done].are_for(u8(done), 16) }

    for nibble in 0..16 {
      rows[factor].low[nibble] = multiply(u8(factor), u8(nibble))
      rows[factor].high[nibble] = multiply(u8(factor), u8(nibble * 16))
    }
  }

  NibbleTable { rows }
}
