import ./local_libm { LocalLibm }

fn range_of(estimate: Estimate) -> Range { estimate.range() else panic("there's no range") }

test "a product's range is log-normal, and names its largest source" {
  factors = [Factor { source: :nest_counts, cv: 0.3 }, Factor { source: :decay_time, cv: 0.4 }]
  range = range_of(Estimate.of_product(2.0, factors))
  ratio = (1.959964 * 1.25.ln().sqrt()).exp()
  expect range.low.is_near(2.0 / ratio, 1e-5) and range.high.is_near(2.0 * ratio, 1e-5)
  expect range.largest_source == :decay_time
  expect range.largest_share.is_near(0.64, 1e-12)
}

test "few lines widen the range" {
  // Half the variance has 1 degree of freedom, so the whole has 4.
  counts = Factor { source: :nest_counts, cv: 0.1, degrees_of_freedom: 1.0 }
  range = range_of(Estimate.of_product(1.0, [counts, Factor { source: :decay_time, cv: 0.1 }]))
  expect range.high.is_near((2.776445 * 1.02.ln().sqrt()).exp(), 1e-5)
}

test "a range holds its estimate and stays finite, however wild the error" {
  factor = Factor { source: :curve_fit, cv: each(1e-6, 1.0, 1e12), degrees_of_freedom: 1.0 }
  range = range_of(Estimate.of_product(3.0, [factor]))
  expect 0.0 <= range.low < 3.0 < range.high < F64.infinity()
}

fn with_decay_of(days: F64) -> Estimate {
  origin = Origin.of_study(days, 0.2 * days)
  Estimate.of_product(100.0, [Factor { source: :decay_time, origin, cv: 0.2 }])
}

test "an error that two habitats share doesn't cancel in their total" {
  one = range_of(with_decay_of(200.0))
  total = range_of(Estimate.of_sum([with_decay_of(200.0), with_decay_of(200.0).times(3.0)]))
  expect total.low.is_near(4.0 * one.low, 1e-9) and total.high.is_near(4.0 * one.high, 1e-9)
}

test "separate errors partly cancel" {
  one = range_of(with_decay_of(200.0))
  total = range_of(Estimate.of_sum([with_decay_of(200.0), with_decay_of(300.0)]))
  expect (total.high - 200.0).is_near(2.0.sqrt() * (one.high - 100.0), 1e-9)
}

test "a total has no range if one of its parts has none" {
  total = Estimate.of_sum([with_decay_of(200.0), Estimate { value: 5.0, margins: none }])
  expect total == Estimate { value: 105.0, margins: none }
}

fn decay_error(cv: F64) -> Factor {
  Factor { source: :decay_time, origin: Origin.of_study(1.0, cv), cv }
}

fn count_error(cv: F64, line_count: Int) -> Factor {
  Factor { source: :nest_counts, cv, degrees_of_freedom: F64(line_count - 1) }
}

test "patchy counts in many habitats don't hide the error in a decay time that they share" {
  habitat = Estimate.of_product(100.0, [count_error(0.6, 6), decay_error(0.3)])
  total = range_of(Estimate.of_sum(List.filled(20, habitat)))
  expect total.low <= range_of(Estimate.of_product(2000.0, [decay_error(0.3)])).low
}

type Percent = Int where 1 <= it <= 150

// Habitats that are alike, though each has its own lines and its own study of the building rate.
data Group {
  habitats: HabitatCount,
  orangutans: u8,
  spare_lines: u8,
  count_cv: Percent,
  building_cv: Percent,
}

type HabitatCount = Int where 1 <= it <= 20
type Groups = List<Group> where 1 <= it.size <= 3

test "a total is no surer than an error that its parts share, nor wider than all their ranges" (
  groups: Groups,
  shared_cv: Percent,
) with Libm = LocalLibm {} {
  decay = decay_error(F64(shared_cv) / 100.0)
  var parts = List<Estimate>()
  for group in groups {
    counts = count_error(F64(group.count_cv) / 100.0, 2 + Int(group.spare_lines))
    cv = F64(group.building_cv) / 100.0
    for _ in 0..group.habitats {
      building = Factor { source: :building_rate, origin: Origin.of_study(F64(parts.size), cv), cv }
      parts.push(Estimate.of_product(1.0 + F64(group.orangutans), [counts, building, decay]))
    }
  }

  sum = Estimate.of_sum(parts)
  total = range_of(sum)
  alone = range_of(Estimate.of_product(sum.value, [decay]))
  expect total.low <= alone.low and alone.high <= total.high

  expect total.low >= math.sum_of(parts, part => range_of(part).low) - 1e-12 * sum.value
  expect total.high <= math.sum_of(parts, part => range_of(part).high) + 1e-12 * total.high
}

fn reaching(value: F64, high: F64) -> Estimate {
  Estimate { value, margins: [Margin { source: :nest_counts, below: 0.0, above: high - value }] }
}

test "a range is very wide if it passes ten times an estimate that's above 0" {
  expect reaching(0.5, 5.000001).has_very_wide_range()
  expect reaching(1e-9, 1e-7).has_very_wide_range()
  expect not reaching(0.5, 5.0).has_very_wide_range()
  expect not reaching(0.0, 5.0).has_very_wide_range()
  expect not Estimate { value: 0.5, margins: none }.has_very_wide_range()
}
