import ./ideal

fn fitted(family: Family, distances: [F64]) -> Fit { fit(family, distances) else panic("no fit") }

test "each family finds the curve that its nests came from" {
  expect fitted(:half_normal, ideal.distances(500, ideal.half_normal)).share_seen
    .is_near(0.495, 0.002)
  expect fitted(:hazard_rate, ideal.distances(500, ideal.hazard_rate)).share_seen
    .is_near(0.474, 0.002)
  wave = ideal.distances(500, x => 1.0 + 0.6 * (math.pi * x).cos())
  expect fitted(:cosine, wave).share_seen.is_near(0.625, 0.002)
}

test "a half-normal far inside the strip matches the textbook's formulas" {
  distances = ideal.distances(2000, x => (-x * x / 0.02).exp())
  variance = math.sum_of(distances, x => x * x) / 2000.0
  found = fitted(:half_normal, distances)
  expect found.share_seen.is_near((math.pi * variance / 2.0).sqrt(), 1e-6)
  expect found.cv.is_near((1.0 / 4000.0).sqrt(), 2e-4)
  expect found.aic.is_near(2.0 + 2000.0 * (1.0 + (math.pi * variance / 2.0).ln()), 1e-6)
  expect found.degrees_of_freedom == 1999
}

test "if more nests are seen far away, none are taken to be missed, but that isn't certain" {
  found = fitted(each(Family.half_normal, Family.cosine), ideal.distances(100, x => 1.0 + x))
  expect found.share_seen > 0.9999
  expect 0.05 < found.cv < 0.2
}

test "nests that are all at one distance determine no curve" {
  expect fit(each(Family.all), List.filled(80, each(0.0, 0.3, 1.0))) is none
}

test "a hazard-rate curve that collapses onto a heap of zeros is refused" {
  expect fit(:hazard_rate, List.filled(70, 0.0) + ideal.distances(30, ideal.half_normal)) is none
}

test "a heap of zeros makes every curve a poor fit" {
  family = each(Family.all)
  expect not fitted(family, ideal.distances(100, ideal.half_normal)).is_poor
  expect fitted(family, ideal.distances(80, ideal.half_normal) + List.filled(20, 0.0)).is_poor
}

type Millimetres = Int where 0 <= it <= 50_000

test "any distances give a usable fit or none" (family: Family, millimetres: List<Millimetres>) {
  set_time_limit(300s)  // Each fit makes thousands of calls to C.
  if fit(family, millimetres.map(x => F64(x) / 50_000.0)) is some(found) {
    expect found.aic.is_finite() and found.cv.is_finite()
  }
}
