import ./habitats { WalkedLine }
import ./sheet { key_of }
import ./survey { Km }
import ./uncertainty { Range }

// Each line has a length in km and a count of nests.
fn habitat_with(lines: [(Int, Int)]) -> Habitat {
  walked =
    lines.map(((km, nest_count)) => WalkedLine { key: key_of(""), length: Km(km), nest_count })
  Habitat {
    name: "Forest",
    surveyed: walked.sum(line => line.length),
    lines: walked,
    distances: List.filled(walked.sum(line => line.nest_count), Metres(1)),
  }
}

// The estimate in nests, when next to nothing is uncertain but the counts.
fn estimate_of(lines: [(Int, Int)]) -> Estimate {
  from_counts(habitat_with(lines), 1.0, [Factor { source: :curve_fit, cv: 1e-9 }])
}

fn range_of(lines: [(Int, Int)]) -> Range {
  estimate_of(lines).range() else panic("there's no range")
}

test "each line's count is set against its own length" {
  // At 25 nests per km, these are 20 too many and 20 too few.
  factor = count_factor(habitat_with([(1, 45), (3, 55)]))
  expect factor.cv.is_near(0.4, 1e-12) and factor.degrees_of_freedom == 1.0

  // These agree, which leaves only the luck in a count of 100.
  expect count_factor(habitat_with([(1, 25), (3, 75)])).cv.is_near(0.1, 1e-12)
}

type Lines = List<(u8, u8)> where 2 <= it.size <= 12

test "any counts leave room for more nests, and any nest rules out none at all" (lines: Lines) {
  count = F64(lines.sum(line => Int(line.1)))
  walked = lines.map(((km, nests)) => (Int(km) + 1, Int(nests)))
  lengths = walked.map(line => F64(line.0))
  any_range = estimate_of(walked).range()
  expect (any_range is none) == (math.sum(lengths).powi(2) / math.dot(lengths, lengths) < 1.5)
  range = any_range else return

  // Luck alone would move the count by its square root.
  expect count + max(1.96 * count.sqrt(), 3.68) < range.high < F64.infinity()
  expect if count == 0.0 { range.low == 0.0 } else { 0.0 < range.low < count }
}

// How often the range holds `mean`, for a Poisson count. The nests are spread evenly over 40 lines,
// which makes the range as narrow as it can be.
fn coverage(mean: F64, ranges: [Range]) -> F64 {
  var chance = (-mean).exp(), held = 0.0
  for count, range in ranges {
    if range.low <= mean <= range.high { held += chance }
    chance *= mean / F64(count + 1)
  }

  held
}

test "with a handful of nests, the range holds the truth a little less often than it says" {
  ranges = List.filled_by(60, count => range_of(List.filled_by(40, at => (1, (count + at) / 40))))
  coverages = List.filled_by(2000, hundredths => coverage(F64(hundredths) / 100.0, ranges))
  worst_from = [0, 100, 500].map(from => coverages[from..].min() else panic("there are some"))
  expect worst_from.map(share => share.to_fixed(2)) == ["0.84", "0.92", "0.94"]
}
