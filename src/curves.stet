// Curves for the chance of seeing a nest, which is 1 on the line and falls with distance.
//
// Distances and scales here are fractions of the strip's width, so its edge is at 1.
import math { pi }
import ./libm { Libm }
import ./special

pub type Curve =
  | half_normal(scale: F64)              // exp(-x² / (2 scale²))
  | hazard_rate(scale: F64, shape: F64)  // 1 - exp(-(scale / x)^shape)
  | cosine(depth: F64)                   // (1 + depth cos(pi x)) / (1 + depth)

// The share of the strip's nests that are seen, which is the area under the curve.
pub fn Curve.share_seen(self) -> F64 { @area_up_to(1.0) }

pub fn Curve.area_up_to(self, x: F64) -> F64 {
  match self {
    :half_normal(scale) => scale * (pi / 2.0).sqrt() * Libm.erf(0.5.sqrt() * x / scale)
    :hazard_rate(scale, shape) => {
      // This comes from integrating by parts.
      hazard = (scale / x).pow(shape)
      visibility = 1.0 - Libm.exp(-hazard)
      x * visibility + scale * special.upper_incomplete_gamma(1.0 - 1.0 / shape, hazard)
    }
    :cosine(depth) => (x + depth * (pi * x).sin() / pi) / (1.0 + depth)
  }
}

// For each distance, the logarithm of the probability density that a nest that's seen is there.
pub fn Curve.log_likelihoods(self, distances: [F64]) -> List<F64> {
  claim result.size == distances.size

  log_share_seen = @share_seen().ln()
  @log_visibilities(distances).map(log_visibility => log_visibility - log_share_seen)
}

// These are logarithms, because a far nest's visibility can be too small for a float.
fn Curve.log_visibilities(self, distances: [F64]) -> List<F64> {
  match self {
    :half_normal(scale) => distances.map(x => -x * x / (2.0 * scale * scale))
    :hazard_rate(scale, shape) => {
      hazards = distances.map(x => (scale / x).pow(shape))
      missed = Libm.exp_each(hazards.map(hazard => -hazard))
      List.filled_by(hazards.size, at => log_chance_seen(hazards[at], missed[at]))
    }
    :cosine(depth) => distances.map(x => ((1.0 + depth * (pi * x).cos()) / (1.0 + depth)).ln())
  }
}

// For a small hazard, `1 - missed` would be mostly rounding, so this uses its series.
fn log_chance_seen(hazard: F64, missed: F64) -> F64 {
  if hazard < 1e-5 { hazard.ln() - hazard / 2.0 } else { (1.0 - missed).ln() }
}
