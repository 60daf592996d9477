import ./uncertainty { Margin }

fn spanning(low: F64, high: F64) -> Estimate {
  half = (high - low) / 2.0
  Estimate {
    value: low + half,
    margins: [Margin { source: :nest_counts, below: half, above: half }],
  }
}

fn trend_of(earlier: Estimate?, now: Estimate?) -> Trend {
  Change { name: "Peat", earlier, now }.trend()
}

test "two densities show a trend only if their ranges don't even touch" {
  expect trend_of(spanning(2.0, 3.0), spanning(0.0, 1.999)) == :fell
  expect trend_of(spanning(0.0, 1.999), spanning(2.0, 3.0)) == :rose
  expect trend_of(spanning(2.0, 3.0), spanning(0.0, 2.0)) == :unclear
  expect trend_of(spanning(0.0, 2.0), spanning(2.0, 3.0)) == :unclear
}

test "a density that's missing, or has no range, shows no trend" {
  unknown: Estimate? = each(none, Estimate { value: 0.0, margins: none })
  expect trend_of(spanning(2.0, 3.0), unknown) == :unclear
  expect trend_of(unknown, spanning(2.0, 3.0)) == :unclear
}
