// The range for the ratio of two surveys' densities, in which the errors that they share cancel.
// NOTES.md has the formulas.
import math
import ./density { Density }
import ./habitats { Habitat }
import ./pairing { pair_up }
import ./uncertainty { Estimate, Factor, Origin, Range, Source }

// A habitat as one survey found it.
pub data Visit { habitat: Habitat, density: Density }

fn Visit.per_km2(self) -> F64 { @density.orangutans.value }

fn Visit.shows_variation(self) -> Bool {
  @habitat.nest_count() > 0 and @habitat.effective_lines() >= 2
}

pub data Resurvey { earlier: Visit, now: Visit, has_new_curve_source: Bool }

fn Resurvey.shows_variation(self) -> Bool { @earlier.shows_variation() and @now.shows_variation() }

pub data RatioRange { range: Range, is_stretched: Bool }

// A habitat's part in a ratio. Its errors count by its share of each survey's orangutans.
data Part { both: read Resurvey, earlier_share: F64, now_share: F64 }

// The range for today's density in one habitat divided by the earlier one.
pub fn habitat_range(both: Resurvey) -> RatioRange? {
  if not both.shows_variation() { return none }

  whole = Part { both, earlier_share: 1.0, now_share: 1.0 }
  range_of([whole], both.earlier.per_km2(), both.now.per_km2())
}

// The range for today's population in these habitats divided by the earlier one.
pub fn overall_range(habitats: [Resurvey], areas_km2: [F64]) -> RatioRange? {
  if not habitats.all(both => both.shows_variation()) { return none }

  (earlier, now) = populations(habitats, areas_km2)
  parts = List.filled_by(habitats.size, at => {
    Part {
      both: habitats[at],
      earlier_share: habitats[at].earlier.per_km2() * areas_km2[at] / earlier,
      now_share: habitats[at].now.per_km2() * areas_km2[at] / now,
    }
  })

  range_of(parts, earlier, now)
}

// Returns the earlier population and today's, on the same areas.
pub fn populations(habitats: [Resurvey], areas_km2: [F64]) -> (F64, F64) {
  earlier = math.dot(habitats.map(both => both.earlier.per_km2()), areas_km2)
  now = math.dot(habitats.map(both => both.now.per_km2()), areas_km2)
  (earlier, now)
}

// The range for `now` divided by `earlier`, which these parts make up.
fn range_of(parts: [Part], earlier: F64, now: F64) -> RatioRange {
  // A sum's rounding depends on its order. Sorting here and in paired_count_factor, and dividing
  // last, keep a trend that's at the very edge of `unclear` the same when the surveys are swapped.
  var factors = parts.map(part => paired_count_factor(part)) + curve_and_rate_factors(parts)
  factors.sort_by(factor => (factor.cv, factor.degrees_of_freedom))
  around_one = Estimate.of_product(1.0, factors).range() else panic("a product has a range")
  spread = around_one.high

  changed = parts.filter(part => part.both.has_new_curve_source)
  (down, up) = stretches(changed)
  low = now / (earlier * spread * down)
  high = now * spread * up / earlier
  RatioRange { range: Range { ..around_one, low, high }, is_stretched: not changed.is_empty() }
}

// Where a curve's source has changed, the two curves may differ although the forest hasn't changed.
// Returns what to divide the range's lower end by, and multiply its upper end by, to allow for it.
fn stretches(changed: [Part]) -> (F64, F64) {
  var down = 1.0, up = 1.0
  for part in changed {
    earlier = part.both.earlier.density.effective_width
    now = part.both.now.density.effective_width

    // The wider is always on top, so that swapping the surveys gives exactly the same stretch.
    weight = (part.earlier_share + part.now_share) / 2.0
    stretch = (max(earlier, now) / min(earlier, now)).pow(weight)
    if now < earlier { down *= stretch } else { up *= stretch }
  }

  (down, up)
}

// The uncertainty from a habitat's counts. A line that's rich or poor in both surveys adds little.
fn paired_count_factor(part: Part) -> Factor {
  (earlier, now) = (part.both.earlier.habitat, part.both.now.habitat)
  earlier_residuals = residuals(earlier, part.earlier_share)
  now_residuals = residuals(now, part.now_share)
  lines = pair_up(earlier.lines.map(line => line.key), now.lines.map(line => line.key))

  // A line's residual is 0 in a survey that didn't walk it.
  squares = lines.map(line => {
    before = line.earlier.map(at => earlier_residuals[at]) else 0.0
    after = line.now.map(at => now_residuals[at]) else 0.0
    (after - before).powi(2)
  })

  scatter = math.sum(squares.sorted_by(square => square))

  // Two surveys can agree by luck, so the variance is at least that of two Poisson counts.
  least = poisson_variance(now, part.now_share) + poisson_variance(earlier, part.earlier_share)
  Factor {
    source: :nest_counts,
    cv: max(scatter, least).sqrt(),
    degrees_of_freedom: F64(min(earlier.effective_lines(), now.effective_lines()) - 1),
  }
}

// How far each line's count is from what its length would give, weighted by the habitat's share.
fn residuals(habitat: Habitat, share: F64) -> List<F64> {
  nest_count = F64(habitat.nest_count())
  line_count = F64(habitat.effective_lines())

  // Counts are nearer to their own mean than to the true one, and this makes up for that.
  correction = (line_count / (line_count - 1.0)).sqrt()
  habitat.lines.map(line => {
    expected = nest_count * F64(line.length) / F64(habitat.surveyed)
    share * (F64(line.nest_count) - expected) / nest_count * correction
  })
}

fn poisson_variance(habitat: Habitat, share: F64) -> F64 {
  share.powi(2) / F64(habitat.nest_count())
}

// Each survey's curves err on their own, but a study of a rate errs the same way in both.
fn curve_and_rate_factors(parts: [Part]) -> List<Factor> {
  var earlier = Totals(), now = Totals()
  for part in parts {
    add_weighted(edit earlier, part.both.earlier.density.factors, part.earlier_share)
    add_weighted(edit now, part.both.now.density.factors, part.now_share)
  }

  var earlier_alone = List<Factor>()
  for key, factor in earlier {
    if factor.origin is :study(_, _) and edit now.get(key) is some(same_study) {
      same_study.cv = (same_study.cv - factor.cv).abs()
    } else {
      earlier_alone.push(factor)
    }
  }

  earlier_alone + now.values()
}

// One survey's errors, each added up over the habitats that share it.
type Totals = Map<(Source, Origin), Factor>

fn add_weighted(edit totals: Totals, factors: [Factor], share: F64) {
  for factor in factors {
    edit total = totals.get_or_insert((factor.source, factor.origin), Factor { ..factor, cv: 0.0 })
    total.cv += share * factor.cv
    total.degrees_of_freedom = min(total.degrees_of_freedom, factor.degrees_of_freedom)
  }
}
