// The school algebra that the proofs about speeds rest on.

pub proof fn cancel(a: Int, b: Int, factor: Int) {
  require factor > 0, a * factor == b * factor
  claim a == b

  scaling_keeps_order(a, b, factor)
}

// If a is to b as c is to d, then weights that balance the first pair balance the second.
pub proof fn carries(a: Int, b: Int, c: Int, d: Int, left: Int, right: Int) {
  require a > 0, a * d == b * c, a * left == b * right
  claim c * left == d * right

  multiply_both_sides(a * left, b * right, c)
  multiply_both_sides(a * d, b * c, right)
  cancel(c * left, d * right, a)
}

// Stretching a and b alike keeps them in proportion to c and d.
pub proof fn scales(a: Int, b: Int, c: Int, d: Int, factor: Int, new_a: Int, new_b: Int) {
  require a * d == b * c, new_a == a * factor, new_b == b * factor
  claim new_a * d == new_b * c

  multiply_both_sides(a * d, b * c, factor)
}

// If unit·a/b = c/d and unit·p/q = r/s, then a/b over p/q is c/d over r/s.
pub proof fn divides(a: Int, b: Int, c: Int, d: Int, p: Int, q: Int, r: Int, s: Int, unit: Int) {
  require unit > 0, a * (unit * d) == b * c, p * (unit * s) == q * r
  claim (c * s) * (b * p) == (d * r) * (a * q)

  multiply_both_sides(b * c, a * (unit * d), s * p)
  multiply_both_sides(p * (unit * s), q * r, a * d)
}
