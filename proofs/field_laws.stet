// The laws that make bytes a field.

part of field

// A sum can be regrouped and reordered, and what's added twice drops out.
pub proof fn adds(a: u8, b: u8, c: u8) {
  claim (a ^ b) ^ c == a ^ (b ^ c) and (a ^ b) ^ c == (a ^ c) ^ b by bits
  claim (a ^ b) ^ (b ^ c) == a ^ c and (a ^ b) ^ b == a by bits
}

pub proof fn identities(a: u8) {
  claim product(1, a) == a and product(a, 1) == a by bits
  claim product(a, 0) == 0 and product(0, a) == 0 by bits
}

pub proof fn commutes(a: u8, b: u8) { claim product(a, b) == product(b, a) by bits }

pub proof fn distributes(a: u8, b: u8, c: u8) {
  claim product(a, b ^ c) == product(a, b) ^ product(a, c) by bits
}

pub proof fn associates(a: u8, b: u8, c: u8) {
  claim product(a, product(b, c)) == product(product(a, b), c) by bits
}

pub proof fn inverts(a: Nonzero) { claim product(inverse(a), a) == 1 }
