// How density has changed since an earlier survey.
import math
import ./analysis { Analysis }
import ./pairing { Pair, pair_up }
import ./ratios { Resurvey, Visit }
import ./sheet { NameKey, key_of }
import ./uncertainty { Estimate, Range }

pub type Trend = fell | rose | unclear

// One row of the comparison. The densities are orangutans per km², and `range` is for their ratio.
pub data Change {
  name: Text,
  earlier: Estimate? = none,
  now: Estimate? = none,
  range: Range? = none,
}

// `overall` is none without areas.
pub data Comparison { by_habitat: List<Change>, overall: Change? }

pub fn Change.ratio(self) -> F64? {
  earlier = (try @earlier).value
  if earlier > 0.0 { (try @now).value / earlier } else { none }
}

pub fn Change.trend(self) -> Trend {
  if @range is some(ratio) {
    return if ratio.high < 1.0 { :fell } else if ratio.low > 1.0 { :rose } else { :unclear }
  }

  earlier = @earlier?.range() else return :unclear
  now = @now?.range() else return :unclear
  if now.high < earlier.low { :fell } else if now.low > earlier.high { :rose } else { :unclear }
}

// `areas_km2` has one for each of today's habitats.
pub fn compare(earlier: Analysis, now: Analysis, areas_km2: List<F64>?) -> Comparison {
  pairs = pair_up(habitat_keys(earlier), habitat_keys(now))
  by_habitat = pairs.map(pair => habitat_change(earlier, now, pair))
  overall = areas_km2.map(areas => overall_change(earlier, now, pairs, areas))
  Comparison { by_habitat, overall }
}

fn habitat_keys(survey: Analysis) -> List<NameKey> {
  survey.habitats.map(habitat => key_of(habitat.name))
}

fn habitat_change(earlier: Analysis, now: Analysis, pair: Pair) -> Change {
  name = match pair.now {
    some(at) => now.habitats[at].name
    none => earlier.habitats[pair.earlier else panic("one survey has the habitat")].name
  }

  Change {
    name,
    earlier: orangutans_in(earlier, pair.earlier),
    now: orangutans_in(now, pair.now),
    range: if resurvey_of(earlier, now, pair) is some(both) {
      ratios.range_of([both], [1.0])
    } else {
      none
    },
  }
}

fn orangutans_in(survey: Analysis, habitat: Size?) -> Estimate? {
  survey.densities[try habitat]?.orangutans
}

// Returns none unless the habitat has a density in both surveys.
fn resurvey_of(earlier: Analysis, now: Analysis, pair: Pair) -> Resurvey? {
  Resurvey { earlier: try visit(earlier, try pair.earlier), now: try visit(now, try pair.now) }
}

fn visit(survey: Analysis, habitat: Size) -> Visit? {
  Visit { habitat: survey.habitats[habitat], density: try survey.densities[habitat] }
}

fn overall_change(earlier: Analysis, now: Analysis, pairs: [Pair], areas_km2: [F64]) -> Change {
  habitats = pairs.filter_map(pair => resurvey_of(earlier, now, pair))
  if habitats.size < pairs.size { return Change { name: "Overall" } }

  (earlier_total, total) = ratios.populations(habitats, areas_km2)

  // An average has no range of its own, so only the ratio's range can show a trend.
  Change {
    name: "Overall",
    earlier: Estimate { value: earlier_total / math.sum(areas_km2), margins: none },
    now: Estimate { value: total / math.sum(areas_km2), margins: none },
    range: ratios.range_of(habitats, areas_km2),
  }
}
