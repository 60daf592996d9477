// Has the curves compete, and decides which nests each habitat's curve comes from.
import math
import ./borrowing { Sums }
import ./fitting { Family, Fit }
import ./habitats { Habitat, all_distances, distances_in_group, group_distances }
import ./libm { Libm }
import ./nests { Metres }

// The fewest nests that a curve may be fitted to.
pub type MinSightings = Int where it >= 20

pub data Entry { family: Family, fit: Fit }

// A family that the nests don't determine has no entry.
pub type Contest {
  pub readonly nest_count: Size,
  pub readonly entries: List<Entry>,
  pub readonly sums: Sums,          // Of the nests' distances, to compare a borrower's with.
  distances: ProofOnly<List<F64>>,  // What the curves were fitted to.
}
  claim @nest_count == @distances.size

// Whether there's a contest just if these nests are enough, and its curves were fitted to them.
pub spec fn is_contest_of(
  contest: Contest?,
  distances: [Metres],
  width: Metres?,
  minimum: Int,
) -> Bool {
  match contest {
    none => distances.size < minimum
    some(held) => distances.size >= minimum
      and width is some(edge)
      and identical(held.distances, distances.map(distance => fraction_of(edge, distance)))
      and held.sums.are_of(distances)
  }
}

// Whose nests a habitat's curves are fitted to. A group is a position in the survey's `groups`.
pub type CurveSource = own | group(Size) | whole_survey

// A group with too few nests is passed over, or a habitat that's alone in one would get its own
// curve.
fn choose_source(habitat: Habitat, by_group: [List<Metres>], minimum: MinSightings) -> CurveSource {
  if habitat.nest_count() >= minimum { return :own }
  if habitat.group is some(group) and by_group[group].size >= minimum { return :group(group) }
  :whole_survey
}

// Whether this is the first of the habitat, its group and the whole survey to have enough nests, or
// the whole survey if none has.
pub spec fn is_source_for(
  source: CurveSource,
  habitat: Habitat,
  habitats: [Habitat],
  minimum: Int,
) -> Bool {
  is_sparse = habitat.distances.size < minimum
  can_group_lend =
    habitat.group is some(group) and distances_in_group(habitats, group).size >= minimum
  match source {
    :own => not is_sparse
    :group(lender) => is_sparse and can_group_lend and habitat.group == lender
    :whole_survey => is_sparse and not can_group_lend
  }
}

pub spec fn distances_of(source: CurveSource, habitat: Habitat, habitats: [Habitat]) -> [Metres] {
  match source {
    :own => habitat.distances
    :group(group) => distances_in_group(habitats, group)
    :whole_survey => all_distances(habitats)
  }
}

pub type Contests {
  pub readonly sources: List<CurveSource>,  // One for each habitat.
  pub readonly own: List<Contest?>,         // One for each habitat.
  pub readonly by_group: List<Contest?>,    // One for each group, if some habitat needs it.
  pub readonly whole_survey: Contest?,      // This is none unless some habitat needs it.
}
  claim @own.size == @sources.size
  claim every source in @sources {
    if source is :group(group) { group < @by_group.size }
  }

pub fn Contests.hold(
  habitats: [Habitat],
  group_count: Size,
  width: Metres?,
  minimum: MinSightings,
) -> Contests {
  claim result.own.size == habitats.size
  claim result.by_group.size == group_count

  // Too few nests never get a curve, even by being alone in a group.
  claim before fitting.fit(_, distances) { distances.size >= minimum }

  // A habitat that borrows takes its group's curve, if there's one, before the whole survey's.
  claim every at, habitat in habitats {
    is_source_for(result.sources[at], habitat, habitats, minimum)
  }

  // A habitat has its own curves just when it has enough nests, and they're fitted to those.
  claim every at, habitat in habitats {
    is_contest_of(result.own[at], habitat.distances, width, minimum)
  }

  // A group's curves are fitted to its habitats' nests, and the whole survey's to every habitat's.
  // Neither has curves unless they're borrowed.
  claim every group, contest in result.by_group {
    if result.sources.any(source => source is :group(lender) and lender == group) {
      is_contest_of(contest, distances_in_group(habitats, group), width, minimum)
    } else {
      contest is none
    }
  }

  claim if result.sources.has(:whole_survey) {
    is_contest_of(result.whole_survey, all_distances(habitats), width, minimum)
  } else {
    result.whole_survey is none
  }

  own = habitats.map(habitat => compete_if_enough(habitat.distances, width, minimum))
  in_groups = List.filled_by(group_count, group => group_distances(habitats, group))
  sources = habitats.map(habitat => choose_source(habitat, in_groups, minimum))
  by_group = List.filled_by(group_count, group => {
    if not sources.has(:group(group)) { return none }
    compete_if_enough(in_groups[group], width, minimum)
  })

  whole_survey: Contest? = if sources.has(:whole_survey) {
    compete_if_enough(habitats.flat_map(habitat => habitat.distances), width, minimum)
  } else {
    none
  }

  Contests { sources, own, by_group, whole_survey }
}

// Returns the contest that a habitat's curve comes from: its own, its group's or the whole
// survey's. That's none only if even the whole survey has too few nests.
pub fn Contests.for_habitat(self, position: Int) -> Contest? {
  match @sources[position] {
    :own => @own[position]
    :group(group) => @by_group[group]
    :whole_survey => @whole_survey
  }
}

fn compete_if_enough(distances: [Metres], width: Metres?, minimum: MinSightings) -> Contest? {
  // This only helps to prove the claims of Contests.hold.
  claim is_contest_of(result, distances, width, minimum)

  if distances.size < minimum { return none }

  edge = width else panic("a survey that has nests has a width")
  compete(distances, edge)
}

fn fraction_of(edge: Metres, distance: Metres) -> F64 {
  if edge == 0 { 0.0 } else { F64(distance) / F64(edge) }
}

// `edge` is the strip's width.
pub fn compete(distances: [Metres], edge: Metres) -> Contest {
  // Every curve gets exactly these nests, or their AICs couldn't be compared.
  spec scaled = distances.map(distance => fraction_of(edge, distance))
  claim before fitting.fit(_, given) { identical(given, scaled) }
  claim identical(result.distances, scaled) and result.sums.are_of(distances)

  // Every family is tried, and each entry is what its own family's fit returned.
  claim every family: Family { fitting.fit(family, _) called }
  claim every entry in result.entries {
    any fitting.fit(family, _) returned some(fit) {
      family == entry.family and identical(fit, entry.fit)
    }
  }

  // No curve that could be fitted is kept out of the contest.
  claim every fitting.fit(family, _) returned found {
    if found is some(fit) {
      result.entries.any(entry => entry.family == family and identical(entry.fit, fit))
    }
  }

  fractions = distances.map(distance => fraction_of(edge, distance))
  var entries = List<Entry>()
  for family in Family.all {
    if fitting.fit(family, fractions) is some(fit) { entries.push(Entry { family, fit }) }
  }

  Contest {
    nest_count: distances.size,
    entries,
    sums: Sums.of(distances),
    distances: proof_only(fractions),
  }
}

pub fn Contest.winner(self) -> Entry? {
  claim (result is none) == @entries.is_empty()
  claim if result is some(best) {
    @entries.any(entry => identical(entry, best))
      and not @entries.any(rival => rival.fit.aic < best.fit.aic)
  }

  @entries.min_by(entry => entry.fit.aic)
}

// An entry's Akaike weight: its share of the evidence, from 0 to 1.
pub fn Contest.support_for(self, entry: Entry) -> F64 {
  1.0 / math.sum(Libm.exp_each(@entries.map(rival => (entry.fit.aic - rival.fit.aic) / 2.0)))
}

// How far the curves' shares seen are from this fit's, as a fraction of it. It's a root mean
// square, in which each curve counts by its support.
pub fn Contest.disagreement_with(self, fit: Fit) -> F64 {
  squares = @entries.map(
    rival => @support_for(rival) * (rival.fit.share_seen / fit.share_seen - 1.0).powi(2)
  )
  math.sum(squares).sqrt()
}
