// Finds where a function of one number is highest.

const scan_step = 0.4
const tolerance = 1e-6
const golden_ratio = 0.6180339887498949

pub data Peak { at: F64, height: F64 }

// Scans the range in steps, climbs each hill that the scan shows, and returns the highest top. It
// can miss a hill that's narrow, or is within two steps of another. But if the highest top bends by
// at most c (the second derivative), it falls short by at most c × scan_step² / 8, which is c / 50.
//
// If the function is highest at an end of the range, it returns exactly that end.
pub fn maximize(low: F64, high: F64, f: fn(F64) -> F64) -> Peak {
  require low < high

  var scanned: List<Peak> = [Peak { at: low, height: f(low) }], at = low
  while at < high {
    at = min(at + scan_step, high)
    scanned.push(Peak { at, height: f(at) })
  }

  var best = scanned[0]
  for i, point in scanned {
    if i > 0 and scanned[i - 1].height >= point.height { continue }
    if i + 1 < scanned.size and scanned[i + 1].height > point.height { continue }

    top = golden_section(max(point.at - scan_step, low), min(point.at + scan_step, high), f)
    best = higher(best, higher(point, top))
  }

  best
}

fn golden_section(from: F64, to: F64, f: fn(F64) -> F64) -> Peak {
  var low = from, high = to
  var left = probe(high, low, f), right = probe(low, high, f)
  while high - low > tolerance {
    if left.height >= right.height {
      high = right.at
      right = left
      left = probe(high, low, f)
    } else {
      low = left.at
      left = right
      right = probe(low, high, f)
    }
  }

  higher(left, right)
}

fn probe(from: F64, toward: F64, f: fn(F64) -> F64) -> Peak {
  at = from + golden_ratio * (toward - from)
  Peak { at, height: f(at) }
}

fn higher(first: Peak, second: Peak) -> Peak {
  if second.height > first.height { second } else { first }
}
