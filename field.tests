// The plain version: long multiplication of polynomials, and then long division.
fn plain_product(a: u8, b: u8) -> u8 {
  var product: u32 = 0
  for bit in 0..8 {
    if ((b >> bit) & 1) == 1 { product ^= u32(a) << bit }
  }

  for bit in reverse 8..15 {
    if ((product >> bit) & 1) == 1 { product ^= u32(0x11d) << (bit - 8) }
  }

  u8(product)
}

test "every product is the plain one, alone or in a vector" {
  var every_byte = [u8(0); 256]
  for k in 0..256 { every_byte[k] = u8(k) }

  for factor in every_byte {
    var sum = [u8(0x5a); 256]
    add_multiple(edit sum, factor, every_byte)
    for byte in every_byte {
      expect multiply(factor, byte) == plain_product(factor, byte)
      expect sum[byte] == 0x5a ^ plain_product(factor, byte)
    }
  }
}

test "every byte but 0 has an inverse" {
  for a in 1..256 { expect plain_product(u8(a), inverse(u8(a))) == 1 }
}

test "a value needn't fill its last vector" (start: [u8; 37], factor: u8, value: [u8; 37]) {
  var sum = start
  add_multiple(edit sum, factor, value)
  for k in 0..37 { expect sum[k] == start[k] ^ plain_product(factor, value[k]) }
}
