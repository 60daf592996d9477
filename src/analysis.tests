import ./areas
import ./ideal
import ./libm { Libm }
import ./local_libm { LocalLibm }
import ./notation { inputs_from_files, inputs_of, nth_distance }
import ./uncertainty { Range }

// Each orangutan has 180 nests standing.
const rates_csv = """
  rate,habitat,estimate,se
  share_building,,0.9,0.009
  nests_per_day,,1,0.02
  days_to_decay,,200,20
  """

// Makes a survey of 1 km lines from each one's habitat and count of nests. The strip is 25 m on
// each side, and 49.5% of its nests were seen.
fn ideal_inputs(lines: [(Str, Size)], rates_file: Str = rates_csv) -> Inputs {
  var written = ""
  for line, (habitat, count) in lines {
    written.add(" {line},{habitat},1")
    for x in ideal.distances(count, ideal.half_normal) { written.add(" {25.0 * x}") }
  }

  Inputs { ..inputs_of(written, rates_file), min_sightings: 60 }
}

fn first_density(lines: [(Str, Size)]) -> Density {
  analyze(ideal_inputs(lines)).densities[0] else panic("there's no curve")
}

test "density allows for missed nests and for how long a nest lasts" {
  // 99 nests were seen of 200, in 0.1 km².
  found = first_density([("Peat", 50), ("Peat", 49)])
  expect found.nests.is_near(2000.0, 10.0)
  expect found.orangutans.value.is_near(found.nests / 180.0, 1e-9)
}

test "walking as far again and seeing nothing halves the density" {
  halved = first_density([("Peat", 80), ("Peat", 0)])
  expect halved.nests.is_near(first_density([("Peat", 80)]).nests / 2.0, 1e-9)
}

test "a habitat that borrows a curve doesn't borrow nests" {
  expect first_density([("Hill", 10), ("Peat", 90)]).nests.is_near(10.0 / 0.495 / 0.05, 3.0)
}

test "a survey with too few nests has no density" {
  expect analyze(ideal_inputs([("Peat", each(0, 59))])).densities == [none]
}

fn first_range(lines: [(Str, Size)]) -> Range {
  first_density(lines).orangutans.range() else panic("there's no range")
}

test "the largest uncertainty is the counts if lines differ, and the decay time if many agree" {
  expect first_range([("Peat", 90), ("Peat", 0), ("Peat", 10)]).largest_source == :nest_counts
  expect first_range([("Peat", 250), ("Peat", 260), ("Peat", 255)]).largest_source == :decay_time
}

test "lines that agree by luck don't make a few nests look certain" {
  range = first_range([("Hill", 1), ("Hill", 1), ("Hill", 1), ("Peat", 90)])
  expect range.largest_source == :nest_counts
  expect range.high > 10.0 * range.low
}

test "seeing no nests leaves room for orangutans, and less room after more walking" {
  two_km = first_range([("Hill", 0), ("Hill", 0), ("Peat", 90)])
  four_km = first_range([("Hill", 0), ("Hill", 0), ("Hill", 0), ("Hill", 0), ("Peat", 90)])
  expect two_km.low == 0.0 and two_km.high > 3.68 / 0.495 / 0.1 / 180.0
  expect four_km.high.is_near(two_km.high / 2.0, 1e-9)
  expect two_km.largest_source == :nest_counts
}

test "one line gives a density but no range" {
  found = first_density([("Peat", 80)]).orangutans
  expect found.value > 0.0 and found.range() is none
}

test "the total is density times area, and allows for a large habitat where no nest was seen" {
  lines: List<(Str, Size)> = [("Peat", 45), ("Peat", 40), ("Peat", 50), ("Hill", 0), ("Hill", 0)]
  results = analyze(Inputs { ..ideal_inputs(lines), areas_km2: [10.0, 5000.0] })
  peat = results.densities[0] else panic("there's no curve")
  total = results.population?.total else panic("there's no total")
  range = total.range() else panic("there's no range")
  expect total.value.is_near(10.0 * peat.orangutans.value, 1e-9)
  expect range.high > 5000.0 * 3.68 / 0.495 / 0.1 / 180.0
}

// The total's range for three habitats, with these rows for the decay time.
fn total_with_decay(rows: Str) -> Range {
  lines: List<(Str, Size)> = [("A", 12), ("A", 10), ("B", 9), ("B", 11), ("C", 10), ("C", 10)]
  exact = "rate,habitat,estimate,se\nshare_building,,1,0\nnests_per_day,,1,0\n"
  results = analyze(Inputs { ..ideal_inputs(lines, exact + rows), areas_km2: [10.0, 20.0, 30.0] })
  results.population?.total?.range() else panic("there's no range")
}

test "copying a rate onto each habitat's row doesn't make the total surer" {
  copied = "days_to_decay,A,250,75\ndays_to_decay,B,250,75\ndays_to_decay,C,250,75\n"
  expect total_with_decay(copied) == total_with_decay("days_to_decay,,250,75\n")
}

test "the total depends on each habitat's rates, and not on how the file is laid out"
    with Libm = LocalLibm {} {
  studies: List<Text> = ["250,75", "365,70"]
  general = each(studies)
  var spelled_out = "", with_exceptions = "days_to_decay,,{general}\n"
  for habitat in ["A", "B", "C"] {
    study = each(studies)
    row = "days_to_decay,{habitat},{study}\n"
    spelled_out = row + spelled_out
    if study != general { with_exceptions += row }
  }

  expect total_with_decay(spelled_out) == total_with_decay(with_exceptions)
}

type Group = thick | open
type NestCount = Int where 0 <= it <= 26
type Reach = Int where 1 <= it <= 3

// The greater its reach, the farther its nests are from its lines.
data TwoLineHabitat { nest_count: NestCount, reach: Reach, group: Group? }

// A habitat is named for its position, and left out if it's none. Only its second line names its
// group.
fn analyze_drawn(drawn: [TwoLineHabitat?], width: Metres?) -> Analysis {
  var written = ""
  for at, any_habitat in drawn {
    habitat = any_habitat else continue
    for line, cells in ["1,", "2,{habitat.group?.name else ""}"] {
      written.add(" {at}-{line},{at},{cells}")
      for nest in line..habitat.nest_count by 2 {
        written.add(" {habitat.reach * nth_distance(nest, variant: at)}")
      }
    }
  }

  analyze(Inputs { ..inputs_of(written, rates_csv), width })
}

fn Analysis.found_in(self, name: Str) -> (Density?, Mismatch?) {
  at = @habitats.find_where(habitat => habitat.name == name) else panic("there's no such habitat")
  (@densities[at], @mismatches[at])
}

test "a group is a survey of its own to those that borrow from it, and nothing to the rest" (
  drawn: [TwoLineHabitat; 5],
) with Libm = LocalLibm {} {
  grouped = analyze_drawn(drawn.map(habitat => some(habitat)), none)
  ungrouped =
    analyze_drawn(drawn.map(habitat => some(TwoLineHabitat { ..habitat, group: none })), none)
  expect grouped.width == ungrouped.width and grouped.verdicts == ungrouped.verdicts

  for at, habitat in drawn {
    var expected = ungrouped.found_in("{at}")
    if habitat.group is not none and ungrouped.habitats[at].nest_count() < 20 {
      members = drawn.map(other => {
        if other.group == habitat.group {
          some(TwoLineHabitat { ..other, group: none })
        } else {
          none
        }
      })

      alone = analyze_drawn(members, ungrouped.width)
      if nests.sightings(alone.verdicts).size >= 20 { expected = alone.found_in("{at}") }
    }

    expect grouped.found_in("{at}") == expected
  }
}

table Space | text: Str {
  plain     | " "
  no_break  | "\u{a0}"
  narrow    | "\u{202f}"
  figure    | "\u{2007}"
  tab       | "\t"
}

// Spaces to type, each run in turn.
type Run = List<Space> where 1 <= it.size <= 3
type Runs = List<Run> where 1 <= it.size <= 7

// Puts a run in place of each space, and at both ends of each cell.
fn respaced(file: Str, runs: Runs) -> Text {
  var text = ""
  for at, piece in " {file.replace(",", " , ").replace("\n", " \n ")} ".split(' ').list() {
    if at > 0 {
      text.add(runs[at % runs.size].map(space => space.text).join(""))
    }

    text.add(piece)
  }

  text
}

// Reads four files that have a space in every kind of name, as `typed` spells them.
fn inputs_typed(typed: fn(Str) -> Text) -> Inputs {
  lines = """
    line,habitat,length_km,curve_group
    P 1,Peat swamp,1,Wet land
    P 2,Peat swamp,2,Wet land
    P2,Peatswamp,3,Wetland
    R 1,River bank,4,Wet land
    """
  rows = "nest,line,distance_m,exclude\nn 1,P 1,3,\nn 1,P 1,3,\nn1,P2,4,\nn 2,R 1,5,\nn 3,P 2,6,"
  own_rates = "{rates_csv}\ndays_to_decay,Peat swamp,365,70"
  own_areas = "habitat,area_km2\nRiver bank,1\nPeatswamp,2\nPeat swamp,3"
  inputs = inputs_from_files(typed(lines), typed(rows), typed(own_rates))
  Inputs { ..inputs, areas_km2: areas.parse(typed(own_areas), inputs.survey) }
}

test "any spaces in any name or heading are read as plain ones are" (runs: Runs) {
  plain = inputs_typed(file => Text(file))
  spaced = inputs_typed(file => respaced(file, runs))
  expect spaced.survey.lines == plain.survey.lines
  expect spaced.rates.map(own => own.measurements) == plain.rates.map(own => own.measurements)
  expect spaced.areas_km2 == plain.areas_km2

  results = analyze(spaced)
  expect results.verdicts == analyze(plain).verdicts
  expect results.habitats.map(habitat => habitat.group) == [0, 1, 0]
}
