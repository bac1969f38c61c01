// Lemmas about squares and products, for the proofs about ellipses and round corners.

pub proof fn square_is_nonnegative(a: Int) { claim a * a >= 0 }

pub proof fn square_grows(a: Int, most: Int) {
  claim if -most <= a <= most { a * a <= most * most }
}

pub proof fn root_grows(a: Int, most: Int) {
  claim if most >= 0 and a * a <= most * most { a <= most }
}

pub proof fn factor_cancels(a: Int, b: Int, factor: Int) {
  claim if factor > 0 { (a * factor <= b * factor) == (a <= b) }
}
