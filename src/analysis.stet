// The whole calculation, from the records to each habitat's density and population.
import ./density { Density }
import ./habitats { Habitat }
import ./nests { Metres, Nest, Verdict }
import ./rates { Rates }
import ./survey { Survey }
import ./uncertainty { Estimate }
import ./visibility { Contests, MinSightings }

pub data Inputs {
  survey: Survey,
  nests: List<Nest>,
  rates: List<Rates>,            // One for each habitat.
  areas_km2: List<F64>? = none,  // One for each habitat.
  width: Metres?,                // If this is none, the nests decide it.
  min_sightings: MinSightings,
}

pub data Analysis {
  width: Metres?,           // This is none if it wasn't given and no nest counts.
  verdicts: List<Verdict>,  // One for each nest.
  habitats: List<Habitat>,
  contests: Contests,
  densities: List<Density?>,  // One for each habitat, which is none if it has no curve.
  population: Population?,    // This is none without areas.
}

// The total is none unless every habitat has an estimate.
pub data Population { by_habitat: List<Estimate?>, total: Estimate? }

pub fn analyze(inputs: Inputs) -> Analysis {
  width = inputs.width else nests.usual_width(inputs.nests)
  verdicts = nests.screen(inputs.nests, width)
  tallies = habitats.tally(inputs.survey, nests.sightings(verdicts))
  contests = Contests.hold(tallies, width, inputs.min_sightings)
  densities = List.filled_by(tallies.size, at => {
    density.estimate(tallies[at], try width, try contests.for_habitat(at), inputs.rates[at])
  })

  population = inputs.areas_km2.map(areas => count_population(densities, areas))
  Analysis { width, verdicts, habitats: tallies, contests, densities, population }
}

fn count_population(densities: [Density?], areas_km2: [F64]) -> Population {
  by_habitat = List.filled_by(densities.size, at => {
    densities[at].map(known => known.orangutans.times(areas_km2[at]))
  })

  parts = by_habitat.filter_map(estimate => estimate)
  Population {
    by_habitat,
    total: if parts.size == by_habitat.size { Estimate.of_sum(parts) } else { none },
  }
}
