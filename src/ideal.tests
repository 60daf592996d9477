// Test data with a known answer.

// Returns `count` distances from 0 to 1 that follow `visibility` exactly, with no luck in them.
pub fn distances(count: Size, visibility: fn(F64) -> F64) -> List<F64> {
  points = List.filled_by(50_000, i => (F64(i) + 0.5) / 50_000.0)
  var area = 0.0, passed = 0.0, found = List<F64>()
  for x in points { area += visibility(x) }
  for x in points {
    passed += visibility(x)
    while F64(found.size) + 0.5 < F64(count) * passed / area { found.push(x) }
  }

  found
}

// 49.51% of nests are seen.
pub fn half_normal(x: F64) -> F64 { (-x * x / 0.32).exp() }

// 47.44% of nests are seen.
pub fn hazard_rate(x: F64) -> F64 { 1.0 - (-(0.41 / x).powi(5)).exp() }
