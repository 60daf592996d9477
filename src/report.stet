// Words the results.
import printf
import unicode
import ./analysis { Analysis, Inputs, Population }
import ./borrowing { Mismatch }
import ./comparison { Change, Comparison }
import ./fitting { Family }
import ./habitats { Habitat }
import ./nests { Metres, Nest, Reason, RecordCount, Verdict }
import ./uncertainty { Estimate, Range }
import ./visibility { Contest, Contests, CurveSource }

pub fn write(inputs: Inputs, results: Analysis) -> Text {
  sections = [
    densities(results),
    results.population.map(counted => population(results.habitats, counted)) else "",
    notes(inputs, results),
    effort(results.habitats, results.verdicts, results.width),
    curves(results.habitats, results.groups, results.contests),
    exclusions(inputs.nests, results.verdicts),
  ]
  sections.filter(section => not section.is_empty()).join("\n")
}

// Puts the table of changes above the two surveys' own reports.
pub fn write_comparison(changes: Comparison, earlier_report: Str, report: Str) -> Text {
  var rows: List<List<Text>> = [
    ["Habitat", "Earlier", "Now", "Ratio", "95% range", "Trend", "Largest uncertainty"],
  ]
  for change in changes.by_habitat { rows.push(change_cells(change)) }
  if changes.overall is some(change) { rows.push(change_cells(change)) }

  columns = unicode.format_table(rows, [:left, :right, :right, :right, :right])
  var text = "CHANGE IN ORANGUTANS PER KM²\n{columns}"
  for change in changes.by_habitat {
    if change.is_stretched {
      text.add(note_line(change.name, "its curve's source changed, so its range is stretched"))
    }
  }

  "{text}\n{report}\nEARLIER SURVEY\n\n{earlier_report}"
}

fn change_cells(change: Change) -> List<Text> {
  earlier = estimate_cells(change.earlier, places: 2)[0]
  now = estimate_cells(change.now, places: 2)[0]
  [ratio, range, largest] = range_cells(change.ratio(), change.range, places: 2)
  [change.name, earlier, now, ratio, range, change.trend().name, largest]
}

const estimate_headings: List<Text> = ["Orangutans", "95% range", "Largest uncertainty"]

fn densities(results: Analysis) -> Text {
  var rows: List<List<Text>> = [["Habitat", "Nests"] + estimate_headings]
  for at, habitat in results.habitats {
    density = results.densities[at]
    nests = density.map(known => rounded(known.nests, 0)) else "-"
    rows.push([habitat.name, nests] + estimate_cells(density?.orangutans, places: 2))
  }

  "DENSITY PER KM²\n" + unicode.format_table(rows, [:left, :right, :right, :right])
}

fn population(habitats: [Habitat], counted: Population) -> Text {
  var rows: List<List<Text>> = [["Habitat"] + estimate_headings]
  for at, habitat in habitats {
    rows.push([habitat.name] + estimate_cells(counted.by_habitat[at], places: 0))
  }

  rows.push(["Total"] + estimate_cells(counted.total, places: 0))
  "POPULATION\n" + unicode.format_table(rows, [:left, :right, :right])
}

fn estimate_cells(estimate: Estimate?, places: Int) -> List<Text> {
  copy range_cells(estimate?.value, estimate?.range(), places)[..]
}

fn range_cells(value: F64?, any_range: Range?, places: Int) -> [Text; 3] {
  known = value else return ["-", "-", "-"]
  range = any_range else return [rounded(known, places), "-", "-"]
  shown = places_to_tell_apart(range.low, range.high, places)
  [
    rounded(known, shown),
    "{rounded(range.low, shown)} to {rounded(range.high, shown)}",
    "{range.largest_source.title} ({percent(range.largest_share)})",
  ]
}

// What a reader should know before trusting the numbers. It's empty if there's nothing to say.
fn notes(inputs: Inputs, results: Analysis) -> Text {
  var text = ""
  for at, habitat in results.habitats {
    if warn_of_exclusions(results.records[at]) is some(note) {
      text.add(note_line(habitat.name, note))
    }

    for note in habitat_notes(inputs, results, at) { text.add(note_line(habitat.name, note)) }
  }

  incomplete = results.verdicts.count(verdict => verdict is :excluded(:unknown_line | :no_distance))
  if incomplete > 0 {
    text.add("Records with no distance or no known line: {incomplete}. ")
    text.add("Without them, density may be too low.\n")
  }

  if text.is_empty() { "" } else { "NOTES\n{text}" }
}

fn note_line(habitat: Str, note: Str) -> Text {
  printf.replace_control_chars("{habitat}: {note}.") + "\n"
}

fn warn_of_exclusions(records: RecordCount) -> Text? {
  if not records.is_suspect() { return none }
  share = "{records.excluded_by_team} of its {records.total} records"
  "the team excluded {share}. Check the exclude column"
}

fn habitat_notes(inputs: Inputs, results: Analysis, habitat: Int) -> List<Text> {
  minimum = inputs.min_sightings
  contest = results.contests.for_habitat(habitat) else return [
    "no estimate, since the whole survey has fewer than the {minimum} nests that a curve needs",
  ]
  winner =
    contest.winner() else return ["no estimate, since no curve can be fitted to the distances"]

  var found = List<Text>()
  source = results.contests.sources[habitat]
  if source is :whole_survey and results.habitats[habitat].group is some(group) {
    found.push("its group {results.groups[group]} has fewer than {minimum} nests")
  }

  if borrowed_curve(source, results.groups) is some(curve) {
    found.push("it has fewer than {minimum} nests, so it uses {curve}")
  }

  if results.mismatches[habitat] is some(mismatch) { found.push(warn_of(mismatch)) }

  if winner.fit.is_poor {
    found.push("its curve fits poorly, so the estimate may be far out. Look for rounded distances")
  }

  if results.densities[habitat] is some(density) and density.orangutans.margins is none {
    found.push(
      if results.habitats[habitat].lines.size == 1 {
        "no range, since one line can't show how much nest counts vary"
      } else {
        "no range, since one line is most of its distance"
      }
    )
  }

  if results.densities[habitat] is some(density) and density.orangutans.has_very_wide_range() {
    found.push("its range is very wide, which widens any total too. More lines would narrow it")
  }

  found
}

fn borrowed_curve(source: CurveSource, groups: [Text]) -> Text? {
  match source {
    :own => none
    :group(group) => "the visibility curve of the group {groups[group]}"
    :whole_survey => "the whole survey's visibility curve"
  }
}

fn warn_of(mismatch: Mismatch) -> Text {
  match mismatch {
    :nearer =>
      "its nests are nearer to the line than the rest, so its estimate and range may be too low"
    :farther =>
      "its nests are farther from the line than the rest, so its estimate and range may be too high"
  }
}

fn effort(habitats: [Habitat], verdicts: [Verdict], width: Metres?) -> Text {
  var rows: List<List<Text>> = [["Habitat", "Lines", "With no nests", "km", "Nests"]]
  for habitat in habitats {
    rows.push([
      habitat.name,
      "{habitat.lines.size}",
      "{habitat.lines.count(line => line.nest_count == 0)}",
      F64(habitat.surveyed).to_fixed(3),
      "{habitat.nest_count()}",
    ])
  }

  counted = habitats.sum(habitat => habitat.nest_count())
  excluded = verdicts.count(verdict => verdict is :excluded(_))
  var text = "SURVEY\nNest records: {verdicts.size} ({counted} counted, {excluded} excluded)\n"
  if width is some(edge) { text.add("Strip: {metres(edge)} on each side of the line\n") }
  text + unicode.format_table(rows, [:left, :right, :right, :right, :right])
}

fn curves(habitats: [Habitat], groups: [Text], contests: Contests) -> Text {
  var rows: List<List<Text>> = [["Fitted to", "Nests", "Curve", "AIC", "Support", "Nests seen"]]
  for at, habitat in habitats {
    if contests.own[at] is some(contest) { rows.append(curve_rows(habitat.name, contest)) }
  }

  for at, name in groups {
    if contests.by_group[at] is some(contest) { rows.append(curve_rows("Group {name}", contest)) }
  }

  if contests.whole_survey is some(contest) { rows.append(curve_rows("Whole survey", contest)) }

  if rows.size == 1 { return "VISIBILITY CURVES\nNone.\n" }
  "VISIBILITY CURVES\n" + unicode.format_table(rows, [:left, :right, :left, :right, :right, :right])
}

fn curve_rows(source: Str, contest: Contest) -> List<List<Text>> {
  Family.all.map(family => {
    var row: List<Text> = [source, "{contest.nest_count}", family.title]
    if contest.entries.first_where(entry => entry.family == family) is some(entry) {
      row += [
        entry.fit.aic.to_fixed(1),
        percent(contest.support_for(entry)),
        percent(entry.fit.share_seen),
      ]
      if contest.winner()?.family == family { row.push("chosen") }
    } else {
      row += ["-", "-", "-", "can't be fitted"]
    }

    row
  })
}

fn exclusions(nests: [Nest], verdicts: [Verdict]) -> Text {
  var rows: List<List<Text>> = [["Row", "Nest", "Reason"]]
  for at, nest in nests {
    if verdicts[at] is :excluded(reason) { rows.push(["{nest.row}", nest.name, explain(reason)]) }
  }

  "EXCLUDED NESTS\n" + if rows.size == 1 { "None.\n" } else { unicode.format_table(rows, [:right]) }
}

fn explain(reason: Reason) -> Text {
  match reason {
    :by_team(why) => "excluded by the team: {why}"
    :unknown_line => "its line isn't in the lines file"
    :no_distance => "no distance was recorded"
    :beyond_strip(distance) => "outside the strip, at {metres(distance)}"
    :repeat_of(row) => "already counted in row {row}"
  }
}

fn metres(distance: Metres) -> Text { "{distance.text().without_trailing_zeros()} m" }

fn percent(fraction: F64) -> Text { "{(100.0 * fraction).to_fixed(0)}%" }

// A small value gets more places, so that "very few" is never shown as "none".
fn rounded(value: F64, places: Int) -> Text {
  var shown = places
  while 0.0 < value * 10.0.powi(shown) < 1.0 { shown += 1 }
  value.to_fixed(shown)
}

// A narrow range gets more places, so that it's never shown as one exact number.
fn places_to_tell_apart(low: F64, high: F64, places: Int) -> Int {
  var shown = places
  while low < high and rounded(low, shown).to_float() == rounded(high, shown).to_float() {
    shown += 1
  }

  shown
}

expect [0.0, 0.0004, 0.5, 12.345678].map(value => rounded(value, 2))
  == ["0.00", "0.0004", "0.50", "12.35"]
