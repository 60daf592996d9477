// The rates that turn a number of nests into a number of orangutans.
import ./sheet { Mistake }
import ./survey { Survey }
import ./uncertainty { Factor, Origin, Source }

// These keep every product of rates well inside a float's range.
const smallest = 0.000001
const largest = 1_000_000.0

pub table Rate   | highest: F64 | source: Source {
  share_building | 1.0          | :share_building
  nests_per_day  | largest      | :building_rate
  days_to_decay  | largest      | :decay_time
}

// One row of the rates file. `habitat` is none if it's for any habitat.
pub data Measurement { row: Int, rate: Rate, value: F64, standard_error: F64, habitat: Size? }

pub fn Measurement.factor(self) -> Factor {
  origin = Origin.of_study(@value, @standard_error)
  Factor { source: @rate.source, origin, cv: @standard_error / @value }
}

// The measurements that apply in one habitat, one for each rate.
pub type Rates { pub readonly measurements: List<Measurement> }
  claim @measurements.size == Rate.all.size
  claim every at, measurement in @measurements { measurement.rate == Rate.all[at] }

spec fn product_of(measurements: [Measurement]) -> F64 {
  last = measurements.last() else return 1.0
  product_of(measurements[..measurements.size - 1]) * last.value
}

// How many nests are standing at any time for each orangutan, counting infants that build none.
pub fn Rates.nests_per_orangutan(self) -> F64 {
  claim identical(result, product_of(@measurements))

  var product = 1.0
  for measurement in @measurements { product *= measurement.value }
  product
}

// Returns each habitat's rates. A row with no habitat is for those that have no row of their own.
// If the file also serves an `other` survey, rows that only it needs are checked when it's parsed.
pub fn parse(text: Str, survey: Survey, other: Survey? = none) -> List<Rates> {
  // No habitat gets a rate that was measured for another.
  claim if succeeds {
    result.size == survey.habitats.size and every at, rates in result {
      rates.measurements.all(used => used.habitat is none or used.habitat == at)
    }
  }

  var given = Map<(Rate, Size?), Measurement>()
  sheet.each_row(text, ["rate", "habitat", "estimate", "se"], row => {
    invariant every key, known in given { key == (known.rate, known.habitat) }

    if is_only_for(other, row, survey) { return }

    measurement = parse_measurement(row, survey)
    if given.get((measurement.rate, measurement.habitat)) is some(earlier) {
      fail row.mistake("{measurement.rate.name} was already given in row {earlier.row}")
    }

    given[(measurement.rate, measurement.habitat)] = measurement
  })

  var by_habitat = List<Rates>()
  for at, name in survey.habitats {
    measurements = Rate.all.map(rate => {
      given.get((rate, at))
        else given.get((rate, none))
        else fail Mistake { row: none, message: "there's no {rate.name} for {name}" }
    })

    by_habitat.push(Rates { measurements })
  }

  by_habitat
}

fn is_only_for(other: Survey?, row: sheet.Row, survey: Survey) -> Bool {
  name = row.optional_text("habitat") else return false
  other?.find_habitat(name) is not none and survey.find_habitat(name) is none
}

fn parse_measurement(row: sheet.Row, survey: Survey) -> Measurement {
  rate = Rate.from_name(row.text("rate").lower_ascii())
    else fail row.mistake("rate must be one of {Rate.all.map(known => known.name).join(", ")}")

  Measurement {
    row: row.number,
    rate,
    value: row.quantity("estimate", smallest, rate.highest),
    standard_error: row.quantity("se", 0.0, rate.highest),
    habitat: if row.optional_text("habitat") is none { none } else { survey.habitat_of(row) },
  }
}
