test "a peak is found wherever it is" (tenths: i8) {
  top = F64(tenths) / 10.0
  expect maximize(-13.0, 13.0, x => -(x - top).powi(2)).at.is_near(top, 1e-6)
}

test "a slope ends at the end of the range" {
  expect maximize(1.0, 2.0, x => x).at == 2.0
  expect maximize(1.0, 2.0, x => -x).at == 1.0
}

test "a lesser hill doesn't trap the search" {
  peak = maximize(0.0, 10.0, x => max(-(x - 4.0).powi(2), 1.0 - 9.0 * (x - 9.0).powi(2)))
  expect peak.at.is_near(9.0, 1e-6)
}
