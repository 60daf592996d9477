test "a peak is found wherever it is" (tenths: i8) {
  top = F64(tenths) / 10.0
  expect maximize(-13.0, 13.0, x => -(x - top).powi(2)).at.is_near(top, 1e-6)
}

test "a slope ends at the end of the range" {
  expect maximize(1.0, 2.0, x => x).at == 2.0
  expect maximize(1.0, 2.0, x => -x).at == 1.0
}

test "a lesser hill doesn't trap the search" {
  peak = maximize(0.0, 10.0, x => max(-(x - 4.0).powi(2), 1.0 - 9.0 * (x - 9.0).powi(2)))
  expect peak.at.is_near(9.0, 1e-6)
}

// A hill that bends by `curvature` at its top.
fn hill(x: F64, top: Peak, curvature: F64) -> F64 {
  top.height - curvature / 2.0 * (x - top.at).powi(2)
}

test "of two hills of nearly equal height, the higher is found" (first: u8, second: u8) {
  lead = each(-1e-6, 1e-6)
  left = Peak { at: F64(first) / 100.0, height: lead }
  right = Peak { at: 5.0 + F64(second) / 100.0, height: 0.0 }
  peak = maximize(0.0, 8.0, x => max(hill(x, left, 1.0), hill(x, right, 9.0)))
  expect peak.at.is_near(if lead > 0.0 { left.at } else { right.at }, 1e-5)
}

test "however hills lie, it falls short by at most a fiftieth of the highest one's curvature" (
  first: (u8, u8, u8),
  others: List<(u8, u8, u8)>,
) {
  hills = ([first] + others).map(((at, height, bend)) => {
    (Peak { at: F64(at) / 50.0, height: F64(height) / 100.0 }, F64(bend) + 1.0)
  })

  peak = maximize(0.0, 5.1, x => {
    var height = -F64.infinity()
    for (top, curvature) in hills { height = max(height, hill(x, top, curvature)) }
    height
  })

  for (top, curvature) in hills { expect peak.height >= top.height - curvature / 50.0 - 1e-9 }
}
