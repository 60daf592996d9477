import ./libm { Libm }

// Stet's own functions, which spare a search its thousands of calls to another process.
pub data LocalLibm {}

pub LocalLibm is Libm {
  fn erf(self, x: F64) -> F64 { x.erf() }
  fn exp(self, x: F64) -> F64 { x.exp() }
  fn exp_each(self, xs: [F64]) -> List<F64> { xs.map(x => x.exp()) }
  fn lgamma(self, x: F64) -> F64 { x.ln_gamma() }
}
