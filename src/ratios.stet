// The range for the ratio of two surveys' densities, in which the errors that they share cancel.
import math
import ./density { Density }
import ./habitats { Habitat }
import ./pairing { pair_up }
import ./uncertainty { Estimate, Factor, Origin, Range, Source }

// A habitat as one survey found it. range_of sets `share`, its part of that survey's population.
pub data Visit { habitat: Habitat, density: Density, share: F64 = 1.0 }

fn Visit.per_km2(self) -> F64 { @density.orangutans.value }

pub data Resurvey { earlier: Visit, now: Visit, has_new_curve_source: Bool }

// Returns the earlier population and today's, on the same areas.
pub fn populations(habitats: [Resurvey], areas_km2: [F64]) -> (F64, F64) {
  earlier = math.dot(habitats.map(both => both.earlier.per_km2()), areas_km2)
  now = math.dot(habitats.map(both => both.now.per_km2()), areas_km2)
  (earlier, now)
}

// The range for today's population in these habitats divided by the earlier one.
pub fn range_of(take habitats: List<Resurvey>, areas_km2: [F64]) -> Range? {
  if not habitats.all(both => both.earlier.shows_variation() and both.now.shows_variation()) {
    return none
  }

  (earlier, now) = populations(habitats, areas_km2)
  for at, edit both in habitats {
    both.earlier.share = both.earlier.per_km2() * areas_km2[at] / earlier
    both.now.share = both.now.per_km2() * areas_km2[at] / now
  }

  // A sum's rounding depends on its order. Sorting here and in count_factor, and dividing last,
  // keep a trend that's at the very edge of `unclear` the same when the surveys are swapped.
  factors = (habitats.map(both => count_factor(both)) + curve_and_rate_factors(habitats)).sorted_by(
    factor => (factor.cv, factor.degrees_of_freedom)
  )
  around_one = Estimate.of_product(1.0, factors).range() else panic("a product has a range")
  spread = around_one.high
  (down, up) = stretches(habitats)
  Range { ..around_one, low: now / (earlier * spread * down), high: now * spread * up / earlier }
}

// If a curve's source has changed, the two curves may differ although the forest hasn't changed.
// Returns what to divide the range's lower end by, and multiply its upper end by, to allow for it.
fn stretches(habitats: [Resurvey]) -> (F64, F64) {
  var down = 1.0, up = 1.0
  for both in habitats {
    if not both.has_new_curve_source { continue }

    // The wider is always on top, so that swapping the surveys gives exactly the same stretch.
    (earlier, now) = (both.earlier.density.effective_width, both.now.density.effective_width)
    weight = (both.earlier.share + both.now.share) / 2.0
    stretch = (max(earlier, now) / min(earlier, now)).pow(weight)
    if now < earlier { down *= stretch } else { up *= stretch }
  }

  (down, up)
}

fn Visit.shows_variation(self) -> Bool {
  @habitat.nest_count() > 0 and @habitat.effective_lines() >= 2
}

// A line that's rich or poor in both surveys adds little to this.
fn count_factor(both: Resurvey) -> Factor {
  Resurvey { earlier, now, .. } = both
  lines =
    pair_up(earlier.habitat.lines.map(line => line.key), now.habitat.lines.map(line => line.key))
  (earlier_count, count) = (earlier.habitat.effective_lines(), now.habitat.effective_lines())
  squares = lines.map(line => {
    (now.residual(line.now, count) - earlier.residual(line.earlier, earlier_count)).powi(2)
  })

  scatter = math.sum(squares.sorted_by(square => square))

  // Two surveys can agree by luck, so the variance is at least that of two Poisson counts.
  Factor {
    source: :nest_counts,
    cv: max(scatter, now.poisson_variance() + earlier.poisson_variance()).sqrt(),
    degrees_of_freedom: F64(min(earlier_count, count) - 1),
  }
}

// How far a line's count is from its share by length, weighted by the habitat's share.
fn Visit.residual(self, position: Size?, effective_lines: Int) -> F64 {
  line = @habitat.lines[position else return 0.0]
  nest_count = F64(@habitat.nest_count())
  line_count = F64(effective_lines)
  expected = nest_count * F64(line.length) / F64(@habitat.surveyed)
  @share * (F64(line.nest_count) - expected) / nest_count * (line_count / (line_count - 1.0)).sqrt()
}

fn Visit.poisson_variance(self) -> F64 { @share.powi(2) / F64(@habitat.nest_count()) }

// Each survey's curves err on their own, but a study of a rate errs the same way in both.
fn curve_and_rate_factors(habitats: [Resurvey]) -> List<Factor> {
  var earlier = Totals(), now = Totals()
  for both in habitats {
    add_weighted(edit earlier, both.earlier)
    add_weighted(edit now, both.now)
  }

  var earlier_alone = List<Factor>()
  for key, factor in earlier {
    if factor.origin is :study(_, _) and edit now.get(key) is some(same_study) {
      same_study.cv = (same_study.cv - factor.cv).abs()
    } else {
      earlier_alone.push(factor)
    }
  }

  earlier_alone + now.values()
}

// One survey's errors, each added up over the habitats that share it.
type Totals = Map<(Source, Origin), Factor>

fn add_weighted(edit totals: Totals, visit: Visit) {
  for factor in visit.density.factors {
    edit total = totals.get_or_insert((factor.source, factor.origin), Factor { ..factor, cv: 0.0 })
    total.cv += visit.share * factor.cv
    total.degrees_of_freedom = min(total.degrees_of_freedom, factor.degrees_of_freedom)
  }
}
