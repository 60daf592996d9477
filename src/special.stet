// Special functions that are built on the C library's.
import ./libm { Libm }

// 95% of a normal distribution is within this many standard deviations of its mean.
const normal_95 = 1.959963984540054

// The integral of t^(a - 1) e^-t from x to infinity. Its error is about 1e-14, however small the
// result is.
pub fn upper_incomplete_gamma(a: F64, x: F64) -> F64 {
  require 0.0 < a <= 1.0 and x >= 0.0

  if x > 40.0 { return 0.0 }  // It's less than e^-40 here.

  lower = x.pow(a) * Libm.exp(-x) / a * sum_series(n => x / (a + n))
  Libm.exp(Libm.lgamma(a)) - lower
}

// Returns the t for which 95% of Student's distribution is between -t and t.
pub fn student_95(degrees_of_freedom: F64) -> F64 {
  require degrees_of_freedom >= 0.5

  // From here on the two agree to five places, and lgamma's rounding would soon matter more.
  if degrees_of_freedom > 1e6 { return normal_95 }

  var low = normal_95, high = 2.0 * normal_95
  while student_share_within(high, degrees_of_freedom) < 0.95 { high *= 2.0 }
  while high - low > 1e-9 {
    middle = (low + high) / 2.0
    if student_share_within(middle, degrees_of_freedom) < 0.95 {
      low = middle
    } else {
      high = middle
    }
  }

  high
}

// This is the regularized incomplete beta function I(x; a, b), by its power series (DLMF 8.17.8).
fn student_share_within(t: F64, degrees_of_freedom: F64) -> F64 {
  a = 0.5
  b = degrees_of_freedom / 2.0
  x = t * t / (degrees_of_freedom + t * t)
  log_beta = Libm.lgamma(a) + Libm.lgamma(b) - Libm.lgamma(a + b)
  first_term = Libm.exp(a * x.ln() + b * (-x).log1p() - log_beta) / a
  first_term * sum_series(n => x * (a + b + n - 1.0) / (a + n))
}

// Adds up positive terms, of which term 0 is 1, and term n is `ratio(n)` times the one before.
fn sum_series(ratio: fn(F64) -> F64) -> F64 {
  var sum = 1.0, term = 1.0, n = 0.0
  while term > sum * F64.epsilon() {
    n += 1.0
    term *= ratio(n)
    sum += term
  }

  sum
}
