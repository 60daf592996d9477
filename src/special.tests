import math { pi }

test "the incomplete gamma function matches its closed forms" {
  x = each(0.0, 1e-30, 0.01, 1.0, 7.5, 39.9, 40.1, 1e40)
  expect (upper_incomplete_gamma(1.0, x) - (-x).exp()).abs() < 1e-13
  expect (upper_incomplete_gamma(0.5, x) - pi.sqrt() * x.sqrt().erfc()).abs() < 1e-13
}

test "Student's t matches the printed tables" {
  (degrees, t) = each(
    (1.0, 12.7062),
    (2.0, 4.3027),
    (5.0, 2.5706),
    (30.0, 2.0423),
    (1000.0, 1.9623),
    (1e6, 1.96),
    (F64.infinity(), 1.96),
  )
  expect (student_95(degrees) - t).abs() < 5e-5
}
