// Turns a habitat's nest counts into orangutans per km².
import ./habitats { Habitat }
import ./nests { Metres }
import ./rates { Rates }
import ./visibility { Contest }

// Both are per km².
pub data Density { nests: F64, orangutans: F64 }

// Returns none if the contest has no winner.
pub fn estimate(habitat: Habitat, width: Metres, contest: Contest, rates: Rates) -> Density? {
  fit = (try contest.winner()).fit

  // The team saw as many nests as there are in this area. The strip is on both sides of the line.
  effective_km2 = 2.0 * F64(width) / 1000.0 * F64(habitat.surveyed) * fit.share_seen
  nests = F64(habitat.nest_count()) / effective_km2
  Density { nests, orangutans: nests / rates.nests_per_orangutan() }
}
