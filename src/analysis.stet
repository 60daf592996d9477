// The whole calculation, from the records to each habitat's density.
import ./density { Density }
import ./habitats { Habitat }
import ./nests { Metres, Nest, Verdict }
import ./rates { Rates }
import ./survey { Survey }
import ./visibility { Contests, MinSightings }

pub data Inputs {
  survey: Survey,
  nests: List<Nest>,
  rates: List<Rates>,  // One for each habitat.
  width: Metres?,      // If this is none, the nests decide it.
  min_sightings: MinSightings,
}

pub data Analysis {
  width: Metres?,           // This is none if it wasn't given and no nest counts.
  verdicts: List<Verdict>,  // One for each nest.
  habitats: List<Habitat>,
  contests: Contests,
  densities: List<Density?>,  // One for each habitat, which is none if it has no curve.
}

pub fn analyze(inputs: Inputs) -> Analysis {
  width = inputs.width else nests.usual_width(inputs.nests)
  verdicts = nests.screen(inputs.nests, width)
  tallies = habitats.tally(inputs.survey, nests.sightings(verdicts))
  contests = Contests.hold(tallies, width, inputs.min_sightings)
  densities = List.filled_by(tallies.size, at => {
    density.estimate(tallies[at], try width, try contests.for_habitat(at), inputs.rates[at])
  })

  Analysis { width, verdicts, habitats: tallies, contests, densities }
}
