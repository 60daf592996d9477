import ./analysis { analyze }
import ./libm { Libm }
import ./local_libm { LocalLibm }
import ./notation { inputs_of, nth_distance }
import ./uncertainty { Margin }

fn shown_range(value: F64, margin: F64, places: Int) -> Text {
  margins: List<Margin> = [Margin { source: :nest_counts, below: margin, above: margin }]
  estimate_cells(Estimate { value, margins }, places)[1]
}

test "a small value gets more places, so that it isn't shown as 0" {
  expect [0.0, 0.0004, 0.5, 12.345678].map(value => rounded(value, 2))
    == ["0.00", "0.0004", "0.50", "12.35"]
}

test "rounding doesn't shrink a range to a single number" {
  expect shown_range(0.02, 0.004, 2) == "0.016 to 0.024"
  expect shown_range(2.0, 0.4, 0) == "1.6 to 2.4"
  expect shown_range(2.0, 0.6, 0) == "1 to 3"
}

test "a range's two ends are always shown apart" (thousandths: u16, margin: u8) {
  shown = shown_range(F64(thousandths) / 1000.0, (F64(margin) + 1.0) / 1e4, each(0, 2))
  (low, some(high)) = shown.cut_text(" to ") else panic("it isn't a range")
  expect number(low) < number(high)
}

test "an estimate has as many places as its narrow range" {
  margins: List<Margin> = [Margin { source: :nest_counts, below: 0.15, above: 0.15 }]
  expect estimate_cells(Estimate { value: 1.23, margins }, 0)[..2] == ["1.2", "1.1 to 1.4"]
}

test "an estimate is always shown inside its range" (thousandths: u16, below: u8, above: u8) {
  margin = Margin { source: :nest_counts, below: F64(below) / 1e3, above: F64(above) / 1e3 + 1e-4 }
  cells = estimate_cells(Estimate { value: F64(thousandths) / 1e3, margins: [margin] }, each(0, 2))
  (low, some(high)) = cells[1].cut_text(" to ") else panic("it isn't a range")
  expect number(low) <= number(cells[0]) <= number(high)
}

fn number(text: Str) -> F64 { text.to_float() else panic("no number") }

test "a change's densities are rounded as in their own reports, and its ratio along with its range" {
  margins: List<Margin> = [Margin { source: :nest_counts, below: 0.002, above: 0.002 }]
  change = Change {
    name: "Peat",
    earlier: Estimate { value: 1.0, margins: none },
    now: Estimate { value: 0.022, margins },
    range: Range { low: 0.021, high: 0.024, largest_source: :decay_time, largest_share: 0.5 },
  }

  expect change_cells(change)
    == ["Peat", "1.00", "0.022", "0.022", "0.021 to 0.024", "fell", "nest decay time (50%)"]
}

test "a habitat's name can't break the line about its stretched range in two" {
  changes = Comparison {
    by_habitat: [Change { name: "Thick\nhill", is_stretched: true }],
    overall: none,
  }

  expect write_comparison(changes, "", "")
    .contains("\nThick\u{fffd}hill: its curve's source changed")
}

type Group = dry | dri
type NestCount = Int where 0 <= it <= 26

data OneLineHabitat { nest_count: NestCount, group: Group? }

// A habitat is named for its position.
fn survey_of(drawn: [OneLineHabitat]) -> Text {
  var written = ""
  for at, habitat in drawn {
    written.add(" {at},{at},1,{habitat.group?.name else ""}")
    for nest in 0..habitat.nest_count { written.add(" {nth_distance(nest, variant: at)}") }
  }

  written
}

test "a habitat that borrows is told what became of its group, and no other is" (
  drawn: [OneLineHabitat; 4],
) with Libm = LocalLibm {} {
  minimum = each(20, 25)
  inputs = Inputs { ..inputs_of(survey_of(drawn)), min_sightings: minimum }
  results = analyze(inputs)
  for at, habitat in drawn {
    said = habitat_notes(results, at, minimum)
    borrows = "it has fewer than {minimum} nests, so it uses"
    var expected = List<Text>()
    if habitat.nest_count < minimum and results.densities[at] is not none {
      expected = ["{borrows} the whole survey's visibility curve"]
      if habitat.group is some(group) {
        if drawn.filter(other => other.group == group).sum(other => other.nest_count) < minimum {
          expected.insert(0, "its group {group.name} has fewer than {minimum} nests")
        } else {
          expected = ["{borrows} the visibility curve of the group {group.name}"]
        }
      }
    }

    expect said.first_items(expected.size) == expected
    expect not said[expected.size..].any(note => note.contains("group") or note.contains(borrows))
  }
}
