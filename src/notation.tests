// The one way that tests write a survey. Each row of the lines file is followed by the distances of
// that line's nests. A group is a fourth cell, and a cell for `exclude` comes after a colon:
//
//   P1,Peat,1 14.5 0.8:squirrel
//   H1,Hill,2,Thick 3.1
//
// Spaces and line breaks are alike, so surveys can be joined to make a larger one.
import ./analysis { Inputs }
import ./nests
import ./rates
import ./survey { Survey }

fn is_line(word: Str) -> Bool { word.has(',') }

fn has_group_cell(line: Str) -> Bool { line.count(",") == 3 }

// The file has a column of groups only if some line has a cell for one, which may be blank.
pub fn lines_csv(written: Str) -> Text {
  lines = written.words().filter(word => is_line(word))
  has_groups = lines.any(line => has_group_cell(line))
  var text = "line,habitat,length_km{if has_groups { ",curve_group" } else { "" }}\n"
  for line in lines {
    text.add(if has_groups and not has_group_cell(line) { "{line},\n" } else { "{line}\n" })
  }

  text
}

// The nests on lines that begin with P are named p1, p2 and so on, and likewise for other letters.
pub fn nests_csv(written: Str) -> Text {
  var text = "nest,line,distance_m,exclude\n", line = "", counts = Map<Text, Int>()
  for word in written.words() {
    if is_line(word) {
      line = word.cut(',').0
      continue
    }

    letter = line[..1].lower_ascii()
    edit count = counts.get_or_insert(letter, 0)
    count += 1
    (distance, exclude) = word.cut(':')
    text.add("{letter}{count},{line},{distance},{exclude else ""}\n")
  }

  text
}

pub const rates_csv = """
  rate,habitat,estimate,se
  share_building,,0.89,0.02
  nests_per_day,,1.15,0.08
  days_to_decay,,250,35

  """

// Puts all of a survey's lines in one group. They mustn't have a cell for one yet.
pub fn in_group(group: Str, written: Str) -> Text {
  written.words().map(word => if is_line(word) { "{word},{group}" } else { Text(word) }).join(" ")
}

// Deals distances out in turn to lines of 1 km, which are named for the habitat's first letter.
pub fn dealt(habitat: Str, line_count: Size, distances: Str = "") -> Text {
  var lines = List.filled_by(line_count, at => "{habitat[..1]}{at + 1},{habitat},1")
  for at, distance in distances.words().list() { lines[at % line_count].add(" {distance}") }
  lines.join(" ")
}

expect dealt("Hill", 2, "5 7 3") == "H1,Hill,1 5 3 H2,Hill,1 7"

// A distance from 0 to 22 m, for a nest of a generated survey. Each remainder is spread evenly, and
// the smaller of two thins out away from the line as real nests do, so that a curve can be fitted.
// Another `variant` gives another series.
pub fn nth_distance(nth: Int, variant: Int = 0) -> Int {
  min((nth + variant) * 7 % 25, nth * 11 % 23)
}

pub fn inputs_of(written: Str, rates_file: Str = rates_csv) -> Inputs {
  inputs_from_files(lines_csv(written), nests_csv(written), rates_file)
}

// The options are `--width 25 --min-sightings 20`, which suit a small survey.
pub fn inputs_from_files(lines_file: Str, nests_file: Str, rates_file: Str) -> Inputs {
  walked = Survey.parse(lines_file)
  Inputs {
    survey: walked,
    nests: nests.parse(nests_file, walked),
    rates: rates.parse(rates_file, walked),
    width: 25,
    min_sightings: 20,
  }
}

test "a survey's two files" {
  written = "P1,Peat,1 14.5 0.8:squirrel {in_group("Thick", "H1,Hill,2 :3 H2,Hill,1")} P2,Peat,1 7"
  expect lines_csv(written).lines() == [
    "line,habitat,length_km,curve_group",
    "P1,Peat,1,",
    "H1,Hill,2,Thick",
    "H2,Hill,1,Thick",
    "P2,Peat,1,",
  ]
  expect nests_csv(written).lines()
    == ["nest,line,distance_m,exclude", "p1,P1,14.5,", "p2,P1,0.8,squirrel", "h1,H1,,3", "p3,P2,7,"]
  expect lines_csv("P1,Peat,1 14.5") == "line,habitat,length_km\nP1,Peat,1\n"
}
