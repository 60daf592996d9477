// The GNU C library's erf, exp and lgamma. libm.c answers the port.

pub port Libm {
  erf(x: F64) readonly -> F64
  exp(x: F64) readonly -> F64

  // Each call goes to another process, so a curve asks for all of its nests at once.
  exp_each(xs: [F64]) readonly -> List<F64>
    guarded claim result.size == xs.size

  lgamma(x: F64) readonly -> F64
}
