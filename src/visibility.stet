// Has the curves compete, and decides which nests each habitat's curve comes from.
import math
import ./fitting { Family, Fit }
import ./habitats { Habitat }
import ./libm { Libm }
import ./nests { Metres }

// The fewest nests that a curve may be fitted to.
pub type MinSightings = Int where it >= 20

pub data Entry { family: Family, fit: Fit }

// A family that the nests don't determine has no entry.
pub type Contest { pub readonly nest_count: Size, pub readonly entries: List<Entry> }

pub type Contests {
  pub readonly own: List<Contest?>,  // One for each habitat.
  pub readonly pooled: Contest?,     // Of the whole survey's nests, if some habitat needs it.
}

pub fn Contests.hold(habitats: [Habitat], width: Metres?, minimum: MinSightings) -> Contests {
  claim result.own.size == habitats.size

  // A habitat has its own curve just when it has enough sightings.
  claim every at, habitat in habitats {
    (result.own[at] is not none) == (habitat.nest_count() >= minimum)
  }

  // Nor can too few nests get a curve some other way, as by being pooled with nothing.
  claim before fitting.fit(_, distances) { distances.size >= minimum }

  var own = List<Contest?>(), everywhere = List<Metres>()
  for habitat in habitats {
    own.push(compete_if_enough(habitat.distances, width, minimum))
    everywhere.extend(habitat.distances)
  }

  is_pool_needed = own.any(contest => contest is none)
  Contests {
    own,
    pooled: if is_pool_needed { compete_if_enough(everywhere, width, minimum) } else { none },
  }
}

// Returns none if the habitat and the whole survey both have too few sightings.
pub fn Contests.for_habitat(self, position: Int) -> Contest? { @own[position] else @pooled }

fn compete_if_enough(distances: [Metres], width: Metres?, minimum: MinSightings) -> Contest? {
  if distances.size < minimum { return none }

  edge = width else panic("a survey that has nests has a width")
  compete(distances.map(distance => if edge == 0 { 0.0 } else { F64(distance) / F64(edge) }))
}

// `distances` are fractions of the strip's width.
pub fn compete(distances: [F64]) -> Contest {
  // Every curve gets exactly these nests, or their AICs couldn't be compared.
  claim before fitting.fit(_, given) { identical(given, distances) }

  var entries = List<Entry>()
  for family in Family.all {
    if fitting.fit(family, distances) is some(fit) { entries.push(Entry { family, fit }) }
  }

  Contest { nest_count: distances.size, entries }
}

pub fn Contest.winner(self) -> Entry? { @entries.min_by(entry => entry.fit.aic) }

// An entry's Akaike weight: its share of the evidence, from 0 to 1.
pub fn Contest.support_for(self, entry: Entry) -> F64 {
  1.0 / math.sum(Libm.exp_each(@entries.map(rival => (entry.fit.aic - rival.fit.aic) / 2.0)))
}

// How far the curves' shares seen are from this fit's, as a fraction of it. It's a root mean
// square, in which each curve counts by its support.
pub fn Contest.disagreement_with(self, fit: Fit) -> F64 {
  squares = @entries.map(
    rival => @support_for(rival) * (rival.fit.share_seen / fit.share_seen - 1.0).powi(2)
  )
  math.sum(squares).sqrt()
}
