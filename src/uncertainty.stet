// Estimates with 95% ranges, which remember where their uncertainty comes from.
import math
import ./libm { Libm }
import ./special

pub table Source | title: Str {
  nest_counts    | "nest counts on the lines"
  curve_fit      | "fit of the visibility curve"
  curve_choice   | "choice of visibility curve"
  share_building | "share that build nests"
  building_rate  | "nest building rate"
  decay_time     | "nest decay time"
}

// Where a number comes from, which says whether its error is the same in other habitats. All curves
// are treated as erring together, since a borrowed one shares its nests with the rest.
pub type Origin = own_lines | curves | study(value_bits: u64, error_bits: u64)

// A study is known by its figures, since a team may copy them onto several rows.
pub fn Origin.of_study(value: F64, standard_error: F64) -> Origin {
  :study(value.bits(), standard_error.bits())
}

// The uncertainty in one of the numbers that are multiplied or divided to make an estimate.
pub data Factor {
  source: Source,
  origin: Origin = :own_lines,
  cv: F64,  // The number's standard error, as a fraction of it.
  degrees_of_freedom: F64 = F64.infinity(),
}

// One source's part in the distances from an estimate to the ends of its range. Independent parts
// add up as the sides of a right triangle do.
pub data Margin {
  source: Source,
  origin: Origin = :own_lines,
  below: F64,
  above: F64,

  // What `below` would be if this were the only error, for one that habitats may share. A range
  // can't pass zero, so other errors crowd it out. Where they cancel in a total, it counts again.
  below_alone: F64 = 0.0,
}

pub data Estimate {
  value: F64,
  margins: List<Margin>?,  // This is none if the data can't show how uncertain the value is.
  floor: F64 = 0.0,        // The range's low end if no habitat's errors cancel another's.
}

pub data Range {
  low: F64,
  high: F64,
  largest_source: Source,
  largest_share: F64,  // That source's share of the variance.
}

// Gives a value its log-normal range, with Satterthwaite's degrees of freedom.
pub fn Estimate.of_product(value: F64, factors: [Factor]) -> Estimate {
  require factors.any(factor => factor.cv > 0.0)

  claim identical(result.value, value)
  claim result.margins is some(margins)
    and margins.map(margin => margin.source) == factors.map(factor => factor.source)

  variance = math.sum_of(factors, factor => factor.cv.powi(2))
  degrees_of_freedom =
    variance.powi(2) / math.sum_of(factors, factor => factor.cv.powi(4) / factor.degrees_of_freedom)
  ratio = range_ratio(variance, degrees_of_freedom)

  margins = factors.map(factor => {
    part = factor.cv / variance.sqrt()
    Margin {
      source: factor.source,
      origin: factor.origin,
      below: part * (value - value / ratio),
      above: part * (value * ratio - value),
      below_alone: if factor.origin is :own_lines {
        0.0
      } else {
        value - value / range_ratio(factor.cv.powi(2), factor.degrees_of_freedom)
      },
    }
  })

  Estimate { value, margins, floor: value / ratio }
}

// A log-normal range runs from its value divided by this to its value times this.
fn range_ratio(squared_cv: F64, degrees_of_freedom: F64) -> F64 {
  Libm.exp(special.student_95(degrees_of_freedom) * squared_cv.log1p().sqrt())
}

pub fn Estimate.times(self, scale: F64) -> Estimate {
  var margins = @margins
  if edit margins is some(known) {
    for edit margin in known {
      margin.below *= scale
      margin.above *= scale
      margin.below_alone *= scale
    }
  }

  Estimate { value: @value * scale, margins, floor: @floor * scale }
}

// Adds up habitats' estimates. A shared error adds up in full, and the rest partly cancel.
pub fn Estimate.of_sum(parts: [Estimate]) -> Estimate {
  // A total with a range would hide that one of its parts has none.
  claim (result.margins is none) == parts.any(part => part.margins is none)

  value = math.sum_of(parts, part => part.value)
  var separate = List<Margin>(), common = Map<(Source, Origin), Margin>()
  for part in parts {
    margins = part.margins else return Estimate { value, margins: none }
    for margin in margins {
      if margin.origin is :own_lines {
        separate.push(margin)
      } else if edit common.get((margin.source, margin.origin)) is some(total) {
        total.below += margin.below
        total.above += margin.above
        total.below_alone += margin.below_alone
      } else {
        common[(margin.source, margin.origin)] = margin
      }
    }
  }

  floor = math.sum_of(parts, part => part.floor)
  Estimate { value, margins: separate + common.values(), floor }
}

pub fn Estimate.range(self) -> Range? {
  margins = try @margins
  below = math.sum_of(margins, margin => max(margin.below, margin.below_alone).powi(2)).sqrt()
  above = math.sum_of(margins, margin => margin.above.powi(2)).sqrt()
  largest_source =
    Source.all.max_by(source => share_of(source, margins)) else panic("there are sources")

  Range {
    low: max(@value - below, @floor),
    high: @value + above,
    largest_source,
    largest_share: share_of(largest_source, margins),
  }
}

// Any range is many times an estimate of 0, so that says nothing about its width.
pub fn Estimate.has_very_wide_range(self) -> Bool {
  @value > 0.0 and @range() is some(range) and range.high > 10.0 * @value
}

fn share_of(source: Source, margins: [Margin]) -> F64 {
  squared_width(margins.filter(margin => margin.source == source)) / squared_width(margins)
}

fn squared_width(margins: [Margin]) -> F64 {
  math.sum_of(margins, margin => (margin.below + margin.above).powi(2))
}
