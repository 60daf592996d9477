// Words the results.
import printf
import unicode
import ./analysis { Analysis, Inputs, Population }
import ./borrowing { Mismatch }
import ./comparison { Change, Comparison }
import ./density { Density }
import ./fitting { Family }
import ./habitats { Habitat }
import ./nests { Metres, Nest, Reason, RecordCount, Verdict }
import ./uncertainty { Estimate, Range }
import ./visibility { Contest, Contests, CurveSource, MinSightings }

pub fn write(inputs: Inputs, results: Analysis) -> Text {
  sections = [
    densities(results),
    results.population.map(counted => population(results.habitats, counted)) else "",
    notes(results, inputs.min_sightings),
    effort(results.habitats, results.verdicts, results.width),
    curves(results.habitats, results.groups, results.contests),
    exclusions(inputs.nests, results.verdicts),
  ]
  sections.filter(section => not section.is_empty()).join("\n")
}

// Puts the table of changes above the two surveys' own reports.
pub fn write_comparison(changes: Comparison, earlier_report: Str, report: Str) -> Text {
  var rows: List<List<Text>> = [
    ["Habitat", "Earlier", "Now", "Ratio", "95% range", "Trend", "Largest uncertainty"],
  ]
  for change in changes.by_habitat { rows.push(change_cells(change)) }
  if changes.overall is some(change) { rows.push(change_cells(change)) }

  columns = unicode.format_table(rows, [:left, :right, :right, :right, :right])
  var text = "CHANGE IN ORANGUTANS PER KM²\n{columns}"
  for change in changes.by_habitat {
    if change.is_stretched {
      text.add(note_line(change.name, "its curve's source changed, so its range is stretched"))
    }
  }

  "{text}\n{report}\nEARLIER SURVEY\n\n{earlier_report}"
}

fn change_cells(change: Change) -> List<Text> {
  earlier = estimate_cells(change.earlier, places: 2)[0]
  now = estimate_cells(change.now, places: 2)[0]
  [ratio, range, largest] = range_cells(change.ratio(), change.range, places: 2)
  [change.name, earlier, now, ratio, range, change.trend().name, largest]
}

const estimate_headings: List<Text> = ["Orangutans", "95% range", "Largest uncertainty"]

fn densities(results: Analysis) -> Text {
  var rows: List<List<Text>> = [["Habitat", "Nests"] + estimate_headings]
  for at, habitat in results.habitats {
    density = results.densities[at]
    nests = density.map(known => rounded(known.nests, 0)) else "-"
    rows.push([habitat.name, nests] + estimate_cells(density?.orangutans, places: 2))
  }

  "DENSITY PER KM²\n" + unicode.format_table(rows, [:left, :right, :right, :right])
}

fn population(habitats: [Habitat], counted: Population) -> Text {
  var rows: List<List<Text>> = [["Habitat"] + estimate_headings]
  for at, habitat in habitats {
    rows.push([habitat.name] + estimate_cells(counted.by_habitat[at], places: 0))
  }

  rows.push(["Total"] + estimate_cells(counted.total, places: 0))
  "POPULATION\n" + unicode.format_table(rows, [:left, :right, :right])
}

fn estimate_cells(estimate: Estimate?, places: Int) -> List<Text> {
  copy range_cells(estimate?.value, estimate?.range(), places)[..]
}

fn range_cells(value: F64?, any_range: Range?, places: Int) -> [Text; 3] {
  known = value else return ["-", "-", "-"]
  range = any_range else return [rounded(known, places), "-", "-"]
  shown = places_to_tell_apart(range.low, range.high, places)
  [
    rounded(known, shown),
    "{rounded(range.low, shown)} to {rounded(range.high, shown)}",
    "{range.largest_source.title} ({percent(range.largest_share)})",
  ]
}

// What a reader should know before trusting the numbers. It's empty if there's nothing to say.
fn notes(results: Analysis, minimum: MinSightings) -> Text {
  var text = ""
  for at, habitat in results.habitats {
    for note in habitat_notes(results, at, minimum) { text.add(note_line(habitat.name, note)) }
  }

  incomplete = results.verdicts.count(verdict => verdict is :excluded(:unknown_line | :no_distance))
  if incomplete > 0 {
    text.add("Records with no distance or no known line: {incomplete}. ")
    text.add("Without them, density may be too low.\n")
  }

  if text.is_empty() { "" } else { "NOTES\n{text}" }
}

fn note_line(habitat: Str, note: Str) -> Text {
  printf.replace_control_chars("{habitat}: {note}.") + "\n"
}

// Every note that a habitat can get, in the order that they're printed.
fn habitat_notes(results: Analysis, position: Size, minimum: MinSightings) -> List<Text> {
  habitat = results.habitats[position]
  source = results.contests.sources[position]
  contest = results.contests.for_habitat(position)
  possible: List<Text?> = match results.densities[position] {
    none => [exclusions_note(results.records[position]), no_estimate_note(contest, minimum)]
    some(density) => [
      exclusions_note(results.records[position]),
      small_group_note(habitat, source, results.groups, minimum),
      borrowing_note(source, results.groups, minimum),
      mismatch_note(results.mismatches[position]),
      poor_fit_note(contest),
      no_range_note(habitat, density),
      wide_range_note(density),
    ]
  }

  possible.filter_map(note => note)
}

fn exclusions_note(records: RecordCount) -> Text? {
  if not records.is_suspect() { return none }
  share = "{records.excluded_by_team} of its {records.total} records"
  "the team excluded {share}. Check the exclude column"
}

fn no_estimate_note(contest: Contest?, minimum: MinSightings) -> Text {
  if contest is not none {
    return "no estimate, since no curve can be fitted to the distances"
  }

  "no estimate, since the whole survey has fewer than the {minimum} nests that a curve needs"
}

fn small_group_note(
  habitat: Habitat,
  source: CurveSource,
  groups: [Text],
  minimum: MinSightings,
) -> Text? {
  if source is not :whole_survey { return none }
  "its group {groups[try habitat.group]} has fewer than {minimum} nests"
}

fn borrowing_note(source: CurveSource, groups: [Text], minimum: MinSightings) -> Text? {
  curve = match source {
    :own => return none
    :group(group) => "the visibility curve of the group {groups[group]}"
    :whole_survey => "the whole survey's visibility curve"
  }

  "it has fewer than {minimum} nests, so it uses {curve}"
}

fn mismatch_note(mismatch: Mismatch?) -> Text? {
  match try mismatch {
    :nearer =>
      "its nests are nearer to the line than the rest, so its estimate and range may be too low"
    :farther =>
      "its nests are farther from the line than the rest, so its estimate and range may be too high"
  }
}

fn poor_fit_note(contest: Contest?) -> Text? {
  winner = try contest?.winner()
  if not winner.fit.is_poor { return none }
  "its curve fits poorly, so the estimate may be far out. Look for rounded distances"
}

fn no_range_note(habitat: Habitat, density: Density) -> Text? {
  if density.orangutans.margins is not none { return none }
  if habitat.lines.size > 1 { return "no range, since one line is most of its distance" }
  "no range, since one line can't show how much nest counts vary"
}

fn wide_range_note(density: Density) -> Text? {
  if not density.orangutans.has_very_wide_range() { return none }
  "its range is very wide, which widens any total too. More lines would narrow it"
}

fn effort(habitats: [Habitat], verdicts: [Verdict], width: Metres?) -> Text {
  var rows: List<List<Text>> = [["Habitat", "Lines", "With no nests", "km", "Nests"]]
  for habitat in habitats {
    rows.push([
      habitat.name,
      "{habitat.lines.size}",
      "{habitat.lines.count(line => line.nest_count == 0)}",
      F64(habitat.surveyed).to_fixed(3),
      "{habitat.nest_count()}",
    ])
  }

  counted = habitats.sum(habitat => habitat.nest_count())
  excluded = verdicts.count(verdict => verdict is :excluded(_))
  var text = "SURVEY\nNest records: {verdicts.size} ({counted} counted, {excluded} excluded)\n"
  if width is some(edge) { text.add("Strip: {metres(edge)} on each side of the line\n") }
  text + unicode.format_table(rows, [:left, :right, :right, :right, :right])
}

fn curves(habitats: [Habitat], groups: [Text], contests: Contests) -> Text {
  var rows: List<List<Text>> = [["Fitted to", "Nests", "Curve", "AIC", "Support", "Nests seen"]]
  for at, habitat in habitats {
    if contests.own[at] is some(contest) { rows.append(curve_rows(habitat.name, contest)) }
  }

  for at, name in groups {
    if contests.by_group[at] is some(contest) { rows.append(curve_rows("Group {name}", contest)) }
  }

  if contests.whole_survey is some(contest) { rows.append(curve_rows("Whole survey", contest)) }

  if rows.size == 1 { return "VISIBILITY CURVES\nNone.\n" }
  "VISIBILITY CURVES\n" + unicode.format_table(rows, [:left, :right, :left, :right, :right, :right])
}

fn curve_rows(source: Str, contest: Contest) -> List<List<Text>> {
  Family.all.map(family => {
    var row: List<Text> = [source, "{contest.nest_count}", family.title]
    if contest.entries.first_where(entry => entry.family == family) is some(entry) {
      row += [
        entry.fit.aic.to_fixed(1),
        percent(contest.support_for(entry)),
        percent(entry.fit.share_seen),
      ]
      if contest.winner()?.family == family { row.push("chosen") }
    } else {
      row += ["-", "-", "-", "can't be fitted"]
    }

    row
  })
}

fn exclusions(nests: [Nest], verdicts: [Verdict]) -> Text {
  var rows: List<List<Text>> = [["Row", "Nest", "Reason"]]
  for at, nest in nests {
    if verdicts[at] is :excluded(reason) { rows.push(["{nest.row}", nest.name, explain(reason)]) }
  }

  "EXCLUDED NESTS\n" + if rows.size == 1 { "None.\n" } else { unicode.format_table(rows, [:right]) }
}

fn explain(reason: Reason) -> Text {
  match reason {
    :by_team(why) => "excluded by the team: {why}"
    :unknown_line => "its line isn't in the lines file"
    :no_distance => "no distance was recorded"
    :beyond_strip(distance) => "outside the strip, at {metres(distance)}"
    :repeat_of(row) => "already counted in row {row}"
  }
}

fn metres(distance: Metres) -> Text { "{distance.text().without_trailing_zeros()} m" }

fn percent(fraction: F64) -> Text { "{(100.0 * fraction).to_fixed(0)}%" }

// A small value gets more places, so that "very few" is never shown as "none".
fn rounded(value: F64, places: Int) -> Text {
  var shown = places
  while 0.0 < value * 10.0.powi(shown) < 1.0 { shown += 1 }
  value.to_fixed(shown)
}

// A narrow range gets more places, so that it's never shown as one exact number.
fn places_to_tell_apart(low: F64, high: F64, places: Int) -> Int {
  var shown = places
  while low < high and rounded(low, shown).to_float() == rounded(high, shown).to_float() {
    shown += 1
  }

  shown
}
