const samples: List<Curve> = [
  :half_normal(0.01),
  :half_normal(0.5),
  :half_normal(100.0),
  :hazard_rate(0.01, 2.0),
  :hazard_rate(0.4, 3.5),
  :hazard_rate(0.4, 20.0),
  :hazard_rate(3.0, 2.0),
  :cosine(0.0),
  :cosine(0.999),
]

const steps = 20_000

fn midpoints() -> List<F64> { List.filled_by(steps, i => (F64(i) + 0.5) / F64(steps)) }

test "the share seen is the area under the curve" {
  curve = each(samples)
  area = math.sum_of(curve.log_visibilities(midpoints()), y => y.exp()) / F64(steps)
  expect curve.share_seen().is_near(area, 1e-9)
}

test "part of the strip has its part of the area" {
  curve = each(samples)
  area = math.sum_of(curve.log_visibilities(midpoints()[..steps / 4]), y => y.exp()) / F64(steps)
  expect curve.area_up_to(0.25).is_near(area, 1e-9)
  expect curve.area_up_to(0.0) == 0.0
}

test "visibility is certain on the line, and never rises with distance" {
  curve = each(samples)
  expect curve.log_visibilities([0.0]) == [0.0]
  falling = curve.log_visibilities(midpoints())
  for at in 1..steps { expect falling[at] <= falling[at - 1] }
}

test "a far nest keeps its small visibility" {
  expect Curve.hazard_rate(0.1, 20.0).log_visibilities([1.0])[0].is_near(1e-20.ln(), 1e-9)
}
