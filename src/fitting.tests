import random
import ./ideal
import ./local_libm { LocalLibm }

fn fitted(family: Family, distances: [F64]) -> Fit { fit(family, distances) else panic("no fit") }

test "each family finds the curve that its nests came from" {
  expect fitted(:half_normal, ideal.distances(500, ideal.half_normal)).share_seen
    .is_near(0.495, 0.002)
  expect fitted(:hazard_rate, ideal.distances(500, ideal.hazard_rate)).share_seen
    .is_near(0.474, 0.002)
  wave = ideal.distances(500, x => 1.0 + 0.6 * (math.pi * x).cos())
  expect fitted(:cosine, wave).share_seen.is_near(0.625, 0.002)
}

test "a half-normal far inside the strip matches the textbook's formulas" {
  distances = ideal.distances(2000, x => (-x * x / 0.02).exp())
  variance = math.sum_of(distances, x => x * x) / 2000.0
  found = fitted(:half_normal, distances)
  expect found.share_seen.is_near((math.pi * variance / 2.0).sqrt(), 1e-6)
  expect found.cv.is_near((1.0 / 4000.0).sqrt(), 2e-4)
  expect found.aic.is_near(2.0 + 2000.0 * (1.0 + (math.pi * variance / 2.0).ln()), 1e-6)
  expect found.degrees_of_freedom == 1999
}

test "if more nests are seen far away, none are taken to be missed, but that isn't certain" {
  found = fitted(each(Family.half_normal, Family.cosine), ideal.distances(100, x => 1.0 + x))
  expect found.share_seen > 0.9999
  expect 0.05 < found.cv < 0.2
}

test "nests that are all at one distance determine no curve" {
  expect fit(each(Family.all), List.filled(80, each(0.0, 0.3, 1.0))) is none
}

test "a hazard-rate curve that collapses onto a heap of zeros is refused" {
  expect fit(:hazard_rate, List.filled(70, 0.0) + ideal.distances(30, ideal.half_normal)) is none
}

test "a heap of zeros makes every curve a poor fit" {
  family = each(Family.all)
  expect not fitted(family, ideal.distances(100, ideal.half_normal)).is_poor
  expect fitted(family, ideal.distances(80, ideal.half_normal) + List.filled(20, 0.0)).is_poor
}

type Millimetres = Int where 0 <= it <= 50_000

test "any distances give a usable fit or none" (family: Family, millimetres: List<Millimetres>) {
  set_time_limit(300s)  // Each fit makes thousands of calls to C.
  if fit(family, millimetres.map(x => F64(x) / 50_000.0)) is some(found) {
    expect found.aic.is_finite() and found.cv.is_finite()
  }
}

fn in_strip(decimetres: [Int]) -> List<F64> { decimetres.map(x => F64(x) / 300.0) }

// The hazard-rate curve's highest log likelihood, on plain grids far finer than the search's scan.
fn finely_searched(distances: [F64]) -> F64 {
  var best = -F64.infinity()
  for step in 0..=40 {
    shape = 2.0 * 10.0.pow(F64(step) / 40.0)
    scales = List.filled_by(45, i => 0.04 * 1.1.powi(i))
    rough = scales.max_by(scale => hazard_likelihood(scale, shape, distances))
      else panic("there are scales")
    for i in -10..=10 {
      best = max(best, hazard_likelihood(rough * 1.01.powi(i), shape, distances))
    }
  }

  best
}

fn hazard_likelihood(scale: F64, shape: F64, distances: [F64]) -> F64 {
  math.sum(Curve.hazard_rate(scale, shape).log_likelihoods(distances))
}

// How much log likelihood the search left unfound. The AIC is too high by twice this.
fn shortfall(distances: [F64]) -> F64 {
  finely_searched(distances) - (2.0 - fitted(:hazard_rate, distances).aic / 2.0)
}

test "of two hills in the hazard-rate likelihood, the higher is taken" with Libm = LocalLibm {} {
  // The lower hill has 36% seen.
  distances = in_strip([
    1, 2, 3, 3, 4, 7, 8, 10, 11, 12, 12, 15, 15, 16, 17, 18, 20, 20, 21, 26, 26, 27, 27, 28, 29,
    30, 33, 35, 37, 39, 39, 40, 40, 41, 42, 43, 44, 45, 45, 46, 48, 51, 55, 61, 62, 63, 64, 64,
    76, 78, 81, 92, 97, 97, 99, 100, 102, 105, 107, 115,
  ])
  expect shortfall(distances) < 1e-6
  expect fitted(:hazard_rate, distances).share_seen.is_near(0.251, 0.001)
}

test "a hill that the scan doesn't show is missed, but it's barely higher"
    with Libm = LocalLibm {} {
  // The search gives 40% seen, where the likeliest curve has 51%.
  distances =
    in_strip([1, 3, 3, 9, 12, 13, 28, 32, 43, 53, 89, 92, 101, 104, 105, 114, 142, 165, 220, 223])
  expect shortfall(distances) < 0.02
}

test "on drawn surveys, the search falls little short of a far finer one" with Libm = LocalLibm {} {
  set_time_limit(300s)
  var rng = random.new(each(0..400)), distances = List<F64>()
  count = 20 + rng.below(81)
  scale = 0.2 + 0.6 * rng.float()
  power = 2 + rng.below(3)
  while distances.size < count {
    x = F64(rng.below(301)) / 300.0
    if rng.float() < (-(x / scale).powi(power)).exp() { distances.push(x) }
  }

  expect shortfall(distances) < 0.05
}
