// Turns a habitat's nest counts into orangutans per km².
import math
import ./habitats { Habitat, counts_as_one_line }
import ./nests { Metres }
import ./rates { Rates }
import ./uncertainty { Estimate, Factor, Margin }
import ./visibility { Contest }

// A team that should see this many nests sees none 2.5% of the time, if nests lie at random.
const most_nests_when_none_seen = 3.6888794541139363

// The nests and orangutans are per km².
pub data Density {
  nests: F64,
  orangutans: Estimate,
  factors: List<Factor>,  // The errors in the curve and the rates.
  effective_width: F64,   // The strip's width in metres, times the share seen.
}

// Whether these are README.md's two formulas, for this habitat, these rates and the winning curve.
pub spec fn is_density_of(
  density: Density?,
  habitat: Habitat,
  width: Metres,
  contest: Contest,
  rates: Rates,
) -> Bool {
  winner = contest.winner() else return density is none
  found = density else return false
  seen = F64(habitat.distances.size)
  effective_km2 = 2.0 * F64(width) / 1000.0 * F64(habitat.surveyed) * winner.fit.share_seen
  identical(found.nests, seen / effective_km2)
    and identical(
      found.orangutans.value,
      seen * (1.0 / (effective_km2 * rates.nests_per_orangutan())),
    )
    and identical(found.effective_width, F64(width) * winner.fit.share_seen)
    and (found.orangutans.margins is none) == counts_as_one_line(habitat)
}

// Returns none if the contest has no winner.
pub fn estimate(habitat: Habitat, width: Metres, contest: Contest, rates: Rates) -> Density? {
  claim is_density_of(result, habitat, width, contest, rates)

  // Allowing for missed nests never gives fewer than were seen. The bounds keep the floats normal.
  claim if result is some(found) and contest.winner() is some(best) and habitat.nest_count() > 0 {
    strip_km2 = 2.0 * F64(width) / 1000.0 * F64(habitat.surveyed)
    if 1e-12 <= strip_km2 <= 1e20 and best.fit.share_seen >= 1e-20 {
      found.nests >= F64(habitat.nest_count()) / strip_km2
    }
  }

  // The range allows for each rate, the curve's fit and choice, and this habitat's own lines.
  claim before Estimate.of_product(_, factors) {
    every measurement in rates.measurements {
      factors.any(factor => identical(factor, measurement.factor()))
    }
  }

  claim before Estimate.of_product(_, factors) {
    contest.winner() is some(best)
      and factors.any(factor => factor.source == :curve_fit and identical(factor.cv, best.fit.cv))
      and factors.any(factor => factor.source == :curve_choice)
  }

  claim before Estimate.of_product(_, factors) {
    if habitat.nest_count() > 0 {
      any count_factor(given) returned counts {
        identical(given, habitat) and factors.any(factor => identical(factor, counts))
      }
    }
  }

  fit = (try contest.winner()).fit

  // The team saw as many nests as there are in this area. The strip is on both sides of the line.
  effective_km2 = 2.0 * F64(width) / 1000.0 * F64(habitat.surveyed) * fit.share_seen
  per_nest_seen = 1.0 / (effective_km2 * rates.nests_per_orangutan())

  var factors = rates.measurements.map(measurement => measurement.factor())
  factors.push(Factor {
    source: :curve_fit,
    origin: :curves,
    cv: fit.cv,
    degrees_of_freedom: F64(fit.degrees_of_freedom),
  })

  factors.push(Factor {
    source: :curve_choice,
    origin: :curves,
    cv: contest.disagreement_with(fit),
  })

  Density {
    nests: F64(habitat.nest_count()) / effective_km2,
    orangutans: from_counts(habitat, per_nest_seen, factors),
    factors,
    effective_width: F64(width) * fit.share_seen,
  }
}

// `factors` are the uncertainties in `per_nest_seen`, the density that each nest stands for.
fn from_counts(habitat: Habitat, per_nest_seen: F64, factors: [Factor]) -> Estimate {
  // One line says nothing about how much lines differ, so any range would look too sure.
  claim (result.margins is none) == counts_as_one_line(habitat)
  claim identical(result.value, F64(habitat.nest_count()) * per_nest_seen)

  value = F64(habitat.nest_count()) * per_nest_seen
  if habitat.effective_lines() < 2 { return Estimate { value, margins: none } }
  if habitat.nest_count() > 0 {
    return Estimate.of_product(value, factors + [count_factor(habitat)])
  }

  most = Estimate.of_product(most_nests_when_none_seen * per_nest_seen, factors).range()
    else panic("a product has a range")
  Estimate { value, margins: [Margin { source: :nest_counts, below: 0.0, above: most.high }] }
}

// The uncertainty in nests per km, by estimator R2 of Fewster and others (2009).
fn count_factor(habitat: Habitat) -> Factor {
  line_count = F64(habitat.effective_lines())
  nest_count = F64(habitat.nest_count())
  per_km = nest_count / F64(habitat.surveyed)
  scatter =
    math.sum_of(habitat.lines, line => (F64(line.nest_count) - per_km * F64(line.length)).powi(2))

  // A few lines can agree by luck, so the variance is at least a Poisson count's.
  variance = max(scatter * line_count / (line_count - 1.0), nest_count)
  Factor {
    source: :nest_counts,
    cv: variance.sqrt() / nest_count,
    degrees_of_freedom: line_count - 1.0,
  }
}
