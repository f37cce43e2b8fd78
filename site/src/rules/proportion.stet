// The school algebra that the proofs about speeds rest on.

// If a is to b as c is to d, then weights that balance the first pair balance the second.
pub proof fn carries(a: Int, b: Int, c: Int, d: Int, left: Int, right: Int) {
  require a > 0, a * d == b * c, a * left == b * right
  claim c * left == d * right
}

// Stretching a and b alike keeps them in proportion to c and d.
pub proof fn scales(a: Int, b: Int, c: Int, d: Int, factor: Int, new_a: Int, new_b: Int) {
  require a * d == b * c, new_a == a * factor, new_b == b * factor
  claim new_a * d == new_b * c
}

// Pairs that are in proportion are balanced by just the same weights.
pub proof fn balances_alike(a: Int, b: Int, c: Int, d: Int, left: Int, right: Int) {
  require a > 0, c > 0, a * d == b * c
  claim (a * left == b * right) == (c * left == d * right)
}
