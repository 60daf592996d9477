// Fits one family of curves to nests' distances, by maximum likelihood.
import math
import ./curves { Curve }
import ./libm { Libm }
import ./search

pub table Family | title: Str {
  half_normal    | "half-normal"
  hazard_rate    | "hazard-rate"
  cosine         | "cosine"
}

// Since this is at most 1, allowing for missed nests never gives fewer than were seen.
pub type ShareSeen = F64 where 0.0 < it <= 1.0

pub data Fit {
  share_seen: ShareSeen,
  cv: F64,  // The standard error of `share_seen`, as a fraction of it.
  degrees_of_freedom: Int,
  aic: F64,       // Akaike's information criterion. Lower is better.
  is_poor: Bool,  // Whether the nests stray from the curve by more than luck would explain.
}

// Below 2, a heap of distances that were rounded to zero can pull the curve into a spike.
const gentlest_shape = 2.0
const steepest_shape = 20.0

// At these limits a curve is flat for any practical purpose: 99.995% are seen at the strip's edge.
const widest_half_normal = 100.0
const largest_edge_hazard = 10.0

// At a depth of 1, a nest at the strip's edge would be impossible.
const deepest_cosine = 0.999

// `distances` are fractions of the strip's width. Returns none if they don't determine a curve.
pub fn fit(family: Family, distances: [F64]) -> Fit? {
  // No family leaves out a nest that suits it badly, which would flatter its AIC.
  claim before Curve.log_likelihoods(_, given) { identical(given, distances) }

  if distances.all(x => x == distances[0]) { return none }

  parameters = try family.likeliest_parameters(distances)
  curve = family.curve(parameters)
  Fit {
    share_seen: curve.share_seen(),
    cv: try family.cv_of_share_seen(parameters, distances),
    degrees_of_freedom: distances.size - parameters.size,
    aic: 2.0 * (F64(parameters.size) - family.log_likelihood(parameters, distances)),
    is_poor: is_poor_fit(curve, distances),
  }
}

// This is the Kolmogorov-Smirnov test at 5%. It errs toward passing, since the curve was fitted to
// these same nests.
fn is_poor_fit(curve: Curve, distances: [F64]) -> Bool {
  count = F64(distances.size)
  nests_per_area = count / curve.share_seen()
  for nearer, x in distances.sorted_by(distance => distance) {
    expected = nests_per_area * curve.area_up_to(x)
    gap = max(expected - F64(nearer), F64(nearer + 1) - expected)
    if gap > 1.36 * count.sqrt() { return true }
  }

  false
}

// Scales and shapes are searched by their logarithms.
fn Family.curve(self, parameters: [F64]) -> Curve {
  match self {
    :half_normal => :half_normal(Libm.exp(parameters[0]))
    :hazard_rate => :hazard_rate(Libm.exp(parameters[0]), Libm.exp(parameters[1]))
    :cosine => :cosine(parameters[0])
  }
}

fn Family.log_likelihood(self, parameters: [F64], distances: [F64]) -> F64 {
  math.sum(@curve(parameters).log_likelihoods(distances))
}

// Returns none if the curve collapses onto the line, as it can when most distances are zero.
fn Family.likeliest_parameters(self, distances: [F64]) -> List<F64>? {
  nearest = distances.filter(x => x > 0.0).min_by(x => x) else panic("the distances differ")
  collapsed = (nearest / 100.0).ln()

  match self {
    :half_normal => {
      scale =
        search.maximize(collapsed, widest_half_normal.ln(), x => @log_likelihood([x], distances))
      if scale.at == collapsed { none } else { [scale.at] }
    }
    :hazard_rate => {
      shape = search.maximize(gentlest_shape.ln(), steepest_shape.ln(), x => {
        likeliest_hazard_scale(x, collapsed, distances).height
      })

      scale = likeliest_hazard_scale(shape.at, collapsed, distances)
      if scale.at == collapsed { none } else { [scale.at, shape.at] }
    }
    :cosine => [search.maximize(0.0, deepest_cosine, x => @log_likelihood([x], distances)).at]
  }
}

fn likeliest_hazard_scale(log_shape: F64, lowest: F64, distances: [F64]) -> search.Peak {
  highest = largest_edge_hazard.ln() / Libm.exp(log_shape)
  search.maximize(
    lowest,
    highest,
    x => Family.hazard_rate.log_likelihood([x, log_shape], distances),
  )
}

// How fast two things change with one parameter: the logarithm of the share seen, and each nest's
// log likelihood.
data Slopes { share_seen: F64, scores: List<F64> }

fn Family.slopes(self, parameters: [F64], which: Int, distances: [F64]) -> Slopes {
  step = 1e-4
  below = @nudged(parameters, which, -step / 2.0)
  above = @nudged(parameters, which, step / 2.0)
  before = below.log_likelihoods(distances)
  after = above.log_likelihoods(distances)
  Slopes {
    share_seen: (above.share_seen() / below.share_seen()).ln() / step,
    scores: List.filled_by(distances.size, at => (after[at] - before[at]) / step),
  }
}

fn Family.nudged(self, parameters: [F64], which: Int, amount: F64) -> Curve {
  var moved = copy parameters
  moved[which] += amount
  @curve(moved)
}

// This is the delta method, with the information matrix estimated from the nests' scores. Returns
// none if that matrix is singular.
fn Family.cv_of_share_seen(self, parameters: [F64], distances: [F64]) -> F64? {
  var slopes = List.filled_by(parameters.size, which => @slopes(parameters, which, distances))
  var variance = 0.0
  for at in 0..slopes.size {
    // With what the earlier parameters explain taken out, each one adds a variance of its own.
    whole_information = slopes[at].information()
    for earlier in 0..at { slopes[at] = slopes[at].apart_from(slopes[earlier]) }
    information = slopes[at].information()
    if information <= 1e-9 * whole_information { return none }
    variance += slopes[at].share_seen.powi(2) / information
  }

  variance.sqrt()
}

fn Slopes.information(self) -> F64 { math.dot(@scores, @scores) }

fn Slopes.apart_from(self, other: Slopes) -> Slopes {
  overlap = math.dot(@scores, other.scores) / other.information()
  Slopes {
    share_seen: @share_seen - overlap * other.share_seen,
    scores: List.filled_by(@scores.size, at => @scores[at] - overlap * other.scores[at]),
  }
}
