// These tests call the real C library, in its sandbox.

test "each function gives its known values" {
  expect Libm.erf(1.0).is_near(0.8427007929497149, 1e-15)
  expect Libm.exp(1.0).is_near(2.718281828459045, 1e-15)
  expect Libm.lgamma(5.0).is_near(3.1780538303479458, 1e-15)  // The logarithm of 4!.
}

test "a list gets the same answers as its items" (xs: List<i8>) {
  expect Libm.exp_each(xs.map(x => F64(x))) == xs.map(x => Libm.exp(F64(x)))
}
