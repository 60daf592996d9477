// How density has changed since an earlier survey.
import math
import ./analysis { Analysis }
import ./habitats { counts_as_one_line }
import ./pairing { Pair, pair_up }
import ./ratios { Resurvey, Visit }
import ./sheet { NameKey, key_of }
import ./uncertainty { Estimate, Range }

pub type Trend = fell | rose | unclear

// One row of the comparison. The densities are orangutans per km², and `range` is for their ratio.
pub data Change {
  name: Text,
  earlier: Estimate? = none,
  now: Estimate? = none,
  range: Range? = none,
  is_stretched: Bool = false,  // Whether a habitat's range allows for a new source of its curve.
}

// `overall` is none without areas.
pub data Comparison { by_habitat: List<Change>, overall: Change? }

pub fn Change.ratio(self) -> F64? {
  earlier = (try @earlier).value
  if earlier > 0.0 { (try @now).value / earlier } else { none }
}

// Whether both densities have ranges, and the first is wholly below the second.
spec fn is_below(lower: Estimate?, upper: Estimate?) -> Bool {
  lower?.range() is some(low) and upper?.range() is some(high) and low.high < high.low
}

pub fn Change.trend(self) -> Trend {
  claim (result == :fell)
    == if @range is some(ratio) { ratio.high < 1.0 } else { is_below(@now, @earlier) }
  claim (result == :rose)
    == (result != :fell
      and if @range is some(ratio) { ratio.low > 1.0 } else { is_below(@earlier, @now) })

  if @range is some(ratio) {
    return if ratio.high < 1.0 { :fell } else if ratio.low > 1.0 { :rose } else { :unclear }
  }

  earlier = @earlier?.range() else return :unclear
  now = @now?.range() else return :unclear
  if now.high < earlier.low { :fell } else if now.low > earlier.high { :rose } else { :unclear }
}

spec fn is_density_in(estimate: Estimate?, survey: Analysis, habitat: Size?) -> Bool {
  at = habitat else return estimate is none
  at < survey.densities.size and identical(estimate, survey.densities[at]?.orangutans)
}

spec fn has_density(survey: Analysis, habitat: Size?) -> Bool {
  habitat is some(at) and at < survey.densities.size and survey.densities[at] is not none
}

// Whether a survey has a density, counted nests and lines that count as two or more in a habitat.
spec fn is_well_surveyed(survey: Analysis, habitat: Size?) -> Bool {
  habitat is some(at)
    and has_density(survey, habitat)
    and at < survey.habitats.size
    and survey.habitats[at].distances.size > 0
    and not counts_as_one_line(survey.habitats[at])
}

// Whether a habitat's curves come from itself in both surveys, from the whole survey in both, or
// from groups of the same name.
spec fn is_same_source(earlier: Analysis, then: Size, now: Analysis, at: Size) -> Bool {
  then < earlier.contests.sources.size
    and at < now.contests.sources.size
    and match now.contests.sources[at] {
      :own => earlier.contests.sources[then] is :own
      :whole_survey => earlier.contests.sources[then] is :whole_survey
      :group(group) => earlier.contests.sources[then] is :group(other)
        and group < now.groups.size
        and other < earlier.groups.size
        and key_of(now.groups[group]) == key_of(earlier.groups[other])
    }
}

// `areas_km2` has one for each of today's habitats.
pub fn compare(earlier: Analysis, now: Analysis, areas_km2: List<F64>?) -> Comparison {
  // No trend is called without two densities.
  claim every change in result.by_habitat {
    if change.earlier is none or change.now is none { change.trend() == :unclear }
  }

  // Each of today's habitats is set against the earlier one of the same name, if there is one.
  claim result.by_habitat.size >= now.habitats.size
  claim every at, habitat in now.habitats {
    change = result.by_habitat[at]
    change.name == habitat.name
      and is_density_in(change.now, now, at)
      and ((change.earlier is none
          and earlier.habitats.all(other => key_of(other.name) != key_of(habitat.name)))
        or any then, other in earlier.habitats {
          key_of(other.name) == key_of(habitat.name)
            and is_density_in(change.earlier, earlier, then)
        })
  }

  // Overall leaves no habitat out, and has no range or trend unless each habitat's ratio has a
  // range.
  claim (result.overall is none) == (areas_km2 is none)
  claim if result.overall is some(whole) {
    is_complete =
      result.by_habitat.all(change => change.earlier is not none and change.now is not none)
    (whole.earlier is not none) == is_complete
      and (whole.now is not none) == is_complete
      and (whole.range is not none) == result.by_habitat.all(change => change.range is not none)
      and (whole.range is not none or whole.trend() == :unclear)
  }

  pairs = pair_up(habitat_keys(earlier), habitat_keys(now))
  by_habitat = pairs.map(pair => habitat_change(earlier, now, pair))
  overall = areas_km2.map(areas => overall_change(earlier, now, pairs, areas))
  Comparison { by_habitat, overall }
}

fn habitat_keys(survey: Analysis) -> List<NameKey> {
  survey.habitats.map(habitat => key_of(habitat.name))
}

fn habitat_change(earlier: Analysis, now: Analysis, pair: Pair) -> Change {
  claim if pair.now is some(at) {
    at < now.habitats.size and result.name == now.habitats[at].name
  }

  claim is_density_in(result.earlier, earlier, pair.earlier)
  claim is_density_in(result.now, now, pair.now)
  claim (result.range is not none)
    == (is_well_surveyed(earlier, pair.earlier) and is_well_surveyed(now, pair.now))
  claim result.is_stretched
    == (result.range is not none
      and pair is Pair { earlier: some(then), now: some(at) }
      and not is_same_source(earlier, then, now, at))

  name = match pair.now {
    some(at) => now.habitats[at].name
    none => earlier.habitats[pair.earlier else panic("one survey has the habitat")].name
  }

  ratio = if resurvey_of(earlier, now, pair) is some(both) {
    ratios.habitat_range(both)
  } else {
    none
  }

  Change {
    name,
    earlier: orangutans_in(earlier, pair.earlier),
    now: orangutans_in(now, pair.now),
    range: ratio?.range,
    is_stretched: ratio is some(found) and found.is_stretched,
  }
}

fn orangutans_in(survey: Analysis, habitat: Size?) -> Estimate? {
  survey.densities[try habitat]?.orangutans
}

// Returns none unless the habitat has a density in both surveys.
fn resurvey_of(earlier: Analysis, now: Analysis, pair: Pair) -> Resurvey? {
  (then, at) = (try pair.earlier, try pair.now)
  Resurvey {
    earlier: Visit { habitat: earlier.habitats[then], density: try earlier.densities[then] },
    now: Visit { habitat: now.habitats[at], density: try now.densities[at] },
    has_new_curve_source: match (earlier.contests.sources[then], now.contests.sources[at]) {
      // A group that keeps its name is the same source, even if its habitats have changed.
      (:group(before), :group(after)) => key_of(earlier.groups[before]) != key_of(now.groups[after])
      (before, after) => before != after
    },
  }
}

fn overall_change(earlier: Analysis, now: Analysis, pairs: [Pair], areas_km2: [F64]) -> Change {
  spec is_complete =
    pairs.all(pair => has_density(earlier, pair.earlier) and has_density(now, pair.now))
  claim (result.earlier is not none) == is_complete and (result.now is not none) == is_complete
  claim (result.range is not none) == pairs.all(
    pair => is_well_surveyed(earlier, pair.earlier) and is_well_surveyed(now, pair.now)
  )
  claim result.earlier?.margins is none

  habitats = pairs.filter_map(pair => resurvey_of(earlier, now, pair))
  if habitats.size < pairs.size { return Change { name: "Overall" } }

  (earlier_total, total) = ratios.populations(habitats, areas_km2)

  // An average has no range of its own, so only the ratio's range can show a trend.
  Change {
    name: "Overall",
    earlier: Estimate { value: earlier_total / math.sum(areas_km2), margins: none },
    now: Estimate { value: total / math.sum(areas_km2), margins: none },
    range: ratios.overall_range(habitats, areas_km2)?.range,
  }
}
