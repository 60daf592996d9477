// The whole calculation, from the records to each habitat's density and population.
import ./borrowing { Mismatch, Sums, is_mismatch_of }
import ./density { Density, is_density_of }
import ./fitting
import ./habitats { Habitat, all_distances, has_every_nest, has_own_lines, has_own_nests }
import ./nests { Metres, Nest, RecordCount, Verdict }
import ./rates { Rates }
import ./survey { Survey }
import ./uncertainty { Estimate }
import ./visibility { Contests, MinSightings, distances_of, is_contest_of, is_source_for }

pub data Inputs {
  survey: Survey,
  nests: List<Nest>,
  rates: List<Rates>,            // One for each habitat.
  areas_km2: List<F64>? = none,  // One for each habitat.
  width: Metres?,                // If this is none, the nests decide it.
  min_sightings: MinSightings,
}

pub data Analysis {
  width: Metres?,           // This is none if it wasn't given and no nest counts.
  verdicts: List<Verdict>,  // One for each nest.
  habitats: List<Habitat>,
  records: List<RecordCount>,  // One for each habitat.
  groups: List<Text>,
  contests: Contests,
  densities: List<Density?>,  // One for each habitat, which is none if it has no curve.
  population: Population?,    // This is none without areas.
  // One for each habitat: any sign that a borrowed curve doesn't suit.
  mismatches: List<Mismatch?>,
}

pub fn Analysis.has_every_density(self) -> Bool { @densities.all(density => density is not none) }

// The total is none unless every habitat has an estimate.
pub data Population { by_habitat: List<Estimate?>, total: Estimate? }

// Its claims are the rules for one survey. The steps that it calls each claim their own part.
pub fn analyze(inputs: Inputs) -> Analysis {
  require inputs.rates.size == inputs.survey.habitats.size

  // Each record is counted once, or excluded for a true reason, at the width that was asked for.
  claim if inputs.width is not none { result.width == inputs.width }
  claim nests.is_screened(result.verdicts, inputs.nests, result.width)

  // Each habitat has all its own lines, and the nests that were counted on them.
  spec lines = inputs.survey.lines
  spec counted = nests.sightings(result.verdicts)
  claim result.habitats.size == inputs.survey.habitats.size
  claim result.groups == inputs.survey.groups
  claim every at, habitat in result.habitats {
    habitat.name == inputs.survey.habitats[at]
      and habitat.group == inputs.survey.group_of(at)
      and has_own_lines(habitat, at, lines, counted)
      and has_own_nests(habitat, at, lines, counted)
  }

  // A habitat's records are all those on its lines, whether or not they were counted.
  claim result.records.size == result.habitats.size
  claim every at, count in result.records {
    nests.is_record_count_of(count, at, inputs.nests, lines)
  }

  // A habitat with enough sightings uses curves that were fitted to its own nests. One with too few
  // uses its group's, if those are enough, and otherwise those fitted to every counted nest. It has
  // none if even those are too few.
  spec sources = result.contests.sources
  claim has_every_nest(all_distances(result.habitats), counted)
  claim result.contests.own.size == result.habitats.size
  claim every at, habitat in result.habitats {
    distances = distances_of(sources[at], habitat, result.habitats)
    is_source_for(sources[at], habitat, result.habitats, inputs.min_sightings)
      and is_contest_of(
        result.contests.for_habitat(at),
        distances,
        result.width,
        inputs.min_sightings,
      )
  }

  // However it's grouped, a habitat with too few nests never has a curve from those alone.
  claim every at, habitat in result.habitats {
    if habitat.nest_count() < inputs.min_sightings
        and result.contests.for_habitat(at) is some(contest) {
      contest.nest_count > habitat.nest_count()
    }
  }

  // Nor does a small group leave a habitat with nothing to borrow, if the whole survey has enough.
  claim if all_distances(result.habitats).size >= inputs.min_sightings {
    every at in 0..result.habitats.size { result.contests.for_habitat(at) is not none }
  }

  claim before fitting.fit(_, distances) { distances.size >= inputs.min_sightings }

  // A habitat's density comes from its curves, and its own nests, distance surveyed and rates.
  claim result.densities.size == result.habitats.size
  claim every at, habitat in result.habitats {
    if result.contests.for_habitat(at) is some(contest) {
      result.width is some(edge)
        and is_density_of(result.densities[at], habitat, edge, contest, inputs.rates[at])
    } else {
      result.densities[at] is none
    }
  }

  // One line that's nine tenths of a habitat's distance leaves it no range.
  claim every at, habitat in result.habitats {
    if habitat.lines.any(line => 0 < 9 * habitat.surveyed.units <= 10 * line.length.units) {
      result.densities[at]?.orangutans.margins is none
    }
  }

  claim match inputs.areas_km2 {
    none => result.population is none
    some(areas) =>
      result.population is some(found) and is_population_of(found, result.densities, areas)
  }

  // Just the habitats that have an estimate from a borrowed curve are checked, against its nests.
  claim result.mismatches.size == result.habitats.size
  claim every at, habitat in result.habitats {
    if habitat.nest_count() < inputs.min_sightings and result.densities[at] is not none {
      distances = distances_of(sources[at], habitat, result.habitats)
      is_mismatch_of(result.mismatches[at], habitat.distances, distances)
    } else {
      result.mismatches[at] is none
    }
  }

  width = inputs.width else nests.usual_width(inputs.nests)
  verdicts = nests.screen(inputs.nests, width)
  tallies = habitats.tally(inputs.survey, nests.sightings(verdicts))
  contests = Contests.hold(tallies, inputs.survey.groups.size, width, inputs.min_sightings)
  densities = List.filled_by(tallies.size, at => {
    density.estimate(tallies[at], try width, try contests.for_habitat(at), inputs.rates[at])
  })

  // A habitat has a contest only if nests were counted, and then the strip has a width.
  prove every at in 0..tallies.size {
    if contests.for_habitat(at) is some(contest) {
      width is some(edge)
        and is_density_of(densities[at], tallies[at], edge, contest, inputs.rates[at])
    }
  }

  population = inputs.areas_km2.map(areas => count_population(densities, areas))
  mismatches = find_mismatches(tallies, contests, densities)
  Analysis {
    width,
    verdicts,
    habitats: tallies,
    records: nests.count_records(inputs.nests, inputs.survey),
    groups: inputs.survey.groups,
    contests,
    densities,
    population,
    mismatches,
  }
}

// Checks each habitat that has an estimate from a borrowed curve, against that curve's nests.
fn find_mismatches(
  tallies: [Habitat],
  contests: Contests,
  densities: [Density?],
) -> List<Mismatch?> {
  List.filled_by(tallies.size, at => {
    if densities[at] is none or contests.sources[at] is :own { return none }
    borrowing.find_mismatch(Sums.of(tallies[at].distances), (try contests.for_habitat(at)).sums)
  })
}

// Whether each habitat's density is multiplied by its own area, and no total leaves a habitat out.
spec fn is_population_of(population: Population, densities: [Density?], areas_km2: [F64]) -> Bool {
  population.by_habitat.size == densities.size
    and (population.total is none) == densities.any(density => density is none)
    and every at, density in densities {
      match density {
        none => population.by_habitat[at] is none
        some(known) => at < areas_km2.size
          and population.by_habitat[at] is some(estimate)
          and identical(estimate.value, known.orangutans.value * areas_km2[at])
      }
    }
}

fn count_population(densities: [Density?], areas_km2: [F64]) -> Population {
  claim is_population_of(result, densities, areas_km2)

  by_habitat = List.filled_by(densities.size, at => {
    densities[at].map(known => known.orangutans.times(areas_km2[at]))
  })

  parts = by_habitat.filter_map(estimate => estimate)
  Population {
    by_habitat,
    total: if parts.size == by_habitat.size { Estimate.of_sum(parts) } else { none },
  }
}
