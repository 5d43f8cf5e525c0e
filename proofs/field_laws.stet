// The laws that make bytes a field.

part of field

// A sum can be regrouped and reordered, and what's added twice drops out.
pub proof fn adds(a: u8, b: u8, c: u8) {
  claim (a ^ b) ^ c == a ^ (b ^ c) and (a ^ b) ^ c == (a ^ c) ^ b by bits
  claim (a ^ b) ^ (b ^ c) == a ^ c and (a ^ b) ^ b == a by bits
}

pub proof fn identities(a: u8) {
  claim product(1, a) == a and product(a, 1) == a by bits
  claim product(a, 0) == 0 and product(0, a) == 0 by bits
}

pub proof fn commutes(a: u8, b: u8) { claim product(a, b) == product(b, a) by bits }

pub proof fn distributes(a: u8, b: u8, c: u8) {
  claim product(a, b ^ c) == product(a, b) ^ product(a, c) by bits
}

pub proof fn associates(a: u8, b: u8, c: u8) {
  claim product(a, product(b, c)) == product(product(a, b), c) by bits
}

pub proof fn inverts(a: Nonzero) { claim product(inverse(a), a) == 1 }

// Given the sums a * x + b * y and c * x + d * y, the factors scale * d and scale * b keep x and
// cancel y.
pub proof fn cramers_rule(scale: u8, a: u8, b: u8, c: u8, d: u8) {
  require product(scale, product(a, d) ^ product(c, b)) == 1
  claim product(product(scale, d), a) ^ product(product(scale, b), c) == 1
  claim product(product(scale, d), b) == product(product(scale, b), d)

  distributes(scale, product(a, d), product(c, b))
  commutes(a, d)
  commutes(c, b)
  commutes(b, d)
  associates(scale, d, a)
  associates(scale, b, c)  // These two terms make up scale times the determinant.
}

// Such factors, f and g, do give x.
pub proof fn eliminates(f: u8, g: u8, a: u8, b: u8, c: u8, d: u8, x: u8, y: u8) {
  require product(f, a) ^ product(g, c) == 1, product(f, b) == product(g, d)
  claim product(f, product(a, x) ^ product(b, y)) ^ product(g, product(c, x) ^ product(d, y)) == x

  distributes(f, product(a, x), product(b, y))
  distributes(g, product(c, x), product(d, y))
  associates(f, a, x)
  distributes(x, product(f, a), product(g, c))
  commutes(x, product(f, a))
  identities(x)
  cancelled = product(product(f, b), y)

  // The terms in x add up to x, and the two in y are equal, so they cancel.
  prove product(product(f, a), x) ^ product(product(g, c), x) == x
  adds(product(product(f, a), x), cancelled, product(product(g, c), x))
}
