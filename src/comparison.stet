// How density has changed since an earlier survey.
import math
import ./analysis { Analysis }
import ./pairing { Pair, pair_up }
import ./sheet { NameKey, key_of }
import ./uncertainty { Estimate }

pub type Trend = fell | rose | unclear

// One row of the comparison. The densities are orangutans per km².
pub data Change { name: Text, earlier: Estimate? = none, now: Estimate? = none }

// `overall` is none without areas.
pub data Comparison { by_habitat: List<Change>, overall: Change? }

pub fn Change.ratio(self) -> F64? {
  earlier = (try @earlier).value
  if earlier > 0.0 { (try @now).value / earlier } else { none }
}

pub fn Change.trend(self) -> Trend {
  earlier = @earlier?.range() else return :unclear
  now = @now?.range() else return :unclear
  if now.high < earlier.low { :fell } else if now.low > earlier.high { :rose } else { :unclear }
}

// `areas_km2` has one for each of today's habitats.
pub fn compare(earlier: Analysis, now: Analysis, areas_km2: List<F64>?) -> Comparison {
  pairs = pair_up(habitat_keys(earlier), habitat_keys(now))
  by_habitat = pairs.map(pair => habitat_change(earlier, now, pair))
  Comparison { by_habitat, overall: areas_km2.map(areas => overall_change(by_habitat, areas)) }
}

fn habitat_keys(survey: Analysis) -> List<NameKey> {
  survey.habitats.map(habitat => key_of(habitat.name))
}

fn habitat_change(earlier: Analysis, now: Analysis, pair: Pair) -> Change {
  name = match pair.now {
    some(at) => now.habitats[at].name
    none => earlier.habitats[pair.earlier else panic("one survey has the habitat")].name
  }

  Change { name, earlier: orangutans_in(earlier, pair.earlier), now: orangutans_in(now, pair.now) }
}

fn orangutans_in(survey: Analysis, habitat: Size?) -> Estimate? {
  survey.densities[try habitat]?.orangutans
}

fn overall_change(by_habitat: [Change], areas_km2: [F64]) -> Change {
  blank = Change { name: "Overall" }
  earlier = by_habitat.filter_map(change => change.earlier?.value)
  now = by_habitat.filter_map(change => change.now?.value)
  if earlier.size < by_habitat.size or now.size < by_habitat.size { return blank }

  Change { ..blank, earlier: average(earlier, areas_km2), now: average(now, areas_km2) }
}

// An average has no range of its own, so only its ratio's range can show a trend.
fn average(densities: [F64], areas_km2: [F64]) -> Estimate {
  Estimate { value: math.dot(densities, areas_km2) / math.sum(areas_km2), margins: none }
}
