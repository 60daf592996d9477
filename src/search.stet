// Finds where a function of one number is highest.

const scan_step = 0.4
const tolerance = 1e-6
const golden_ratio = 0.6180339887498949

pub data Peak { at: F64, height: F64 }

// Scans the whole range, so that a lesser hill can't trap it, and then closes in on the best point.
// If the function is highest at an end of the range, it returns exactly that end.
pub fn maximize(low: F64, high: F64, f: fn(F64) -> F64) -> Peak {
  require low < high

  var best = Peak { at: low, height: f(low) }, at = low
  while at < high {
    at = min(at + scan_step, high)
    best = higher(best, Peak { at, height: f(at) })
  }

  higher(best, golden_section(max(best.at - scan_step, low), min(best.at + scan_step, high), f))
}

fn golden_section(from: F64, to: F64, f: fn(F64) -> F64) -> Peak {
  var low = from, high = to
  var left = probe(high, low, f), right = probe(low, high, f)
  while high - low > tolerance {
    if left.height >= right.height {
      high = right.at
      right = left
      left = probe(high, low, f)
    } else {
      low = left.at
      left = right
      right = probe(low, high, f)
    }
  }

  higher(left, right)
}

fn probe(from: F64, toward: F64, f: fn(F64) -> F64) -> Peak {
  at = from + golden_ratio * (toward - from)
  Peak { at, height: f(at) }
}

fn higher(first: Peak, second: Peak) -> Peak {
  if second.height > first.height { second } else { first }
}
