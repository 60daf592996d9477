// The nests that were written down, and which of them count.
import ./sheet { NameKey, key_of }
import ./survey { Line, Survey }

// Distances are kept to the millimetre, so that a nest at the strip's very edge is always inside.
pub type Metres = Decimal(3)

pub const farthest_metres = 20_000_000.0  // The other side of the Earth.

// A nest's line, as a position in the survey's `lines`, and its distance from that line.
pub data Sighting { line: Size, distance: Metres }

// One row of the nests file.
pub data Nest {
  row: Int,
  name: Text,
  key: NameKey,
  line: Size?,  // This is none if the survey has no such line.
  distance: Metres?,
  team_reason: Text?,  // Why the field team wants this row left out.
}

pub type Reason =
  | by_team(Text)
  | unknown_line
  | no_distance
  | beyond_strip(Metres)
  | repeat_of(row: Int)

pub type Verdict = counted(Sighting) | excluded(Reason)

pub fn to_metres(value: F64) -> Metres {
  require 0.0 <= value <= farthest_metres

  Metres.from_float(value, :half_even) else panic("the farthest distance fits")
}

pub fn parse(text: Str, survey: Survey) -> List<Nest> {
  var nests = List<Nest>(), first_rows = Map<NameKey, (Int, Sighting)>()
  sheet.each_row(text, ["nest", "line", "distance_m", "exclude"], row => {
    nest = parse_nest(row, survey)

    // Two places under one name may be two nests, so dropping either as a repeat would be a guess.
    if nest.judge(none) is :counted(sighting) {
      (first_row, first_sighting) = first_rows.get_or_insert(nest.key, (nest.row, sighting))
      if sighting != first_sighting {
        advice = "rename one, or give one a reason under exclude"
        fail row.mistake("nest {nest.name} is somewhere else in row {first_row}: {advice}")
      }
    }

    nests.push(nest)
  }, means_blank)

  nests
}

// A team may write one of these for "don't exclude", even down rows that it never used.
fn means_blank(column: Str, cell: Str) -> Bool {
  column == "exclude" and cell.lower_ascii() is "no" | "n" | "false" | "0" | "na" | "n/a" | "-"
}

fn parse_nest(row: sheet.Row, survey: Survey) -> Nest {
  name = row.text("nest")
  team_reason = row.optional_text("exclude")
  line = if row.optional_text("line") is some(named) { survey.find_line(named) } else { none }

  // The team may have excluded the row because its distance makes no sense.
  var distance: Metres? = none
  if team_reason is none and row.optional_text("distance_m") is not none {
    distance = to_metres(row.quantity("distance_m", 0.0, farthest_metres))
  }

  Nest { row: row.number, name, key: key_of(name), line, distance, team_reason }
}

// Judges a row by itself. With no `width`, no nest is too far away.
fn Nest.judge(self, width: Metres?) -> Verdict {
  if @team_reason is some(reason) { return :excluded(:by_team(reason)) }
  line = @line else return :excluded(:unknown_line)
  distance = @distance else return :excluded(:no_distance)
  if width is some(edge) and distance > edge { return :excluded(:beyond_strip(distance)) }
  :counted(Sighting { line, distance })
}

// Whether what a verdict says of its own row is true.
spec fn is_true_of(verdict: Verdict, nest: Nest, width: Metres?) -> Bool {
  match verdict {
    :counted(seen) => nest.team_reason is none
      and nest.line == seen.line
      and nest.distance == seen.distance
      and (if width is some(edge) { seen.distance <= edge } else { true })
    :excluded(:by_team(reason)) => nest.team_reason == reason
    :excluded(:unknown_line) => nest.line is none
    :excluded(:no_distance) => nest.distance is none
    :excluded(:beyond_strip(far)) => nest.distance == far and width is some(edge) and far > edge
    :excluded(:repeat_of(_)) => true
  }
}

// Whether each row that a verdict says is repeated has the same nest, and is counted.
spec fn are_repeats_counted(verdicts: [Verdict], nests: [Nest]) -> Bool {
  verdicts.size <= nests.size and every i in 0..verdicts.size {
    if verdicts[i] is :excluded(:repeat_of(row)) {
      any j in 0..i {
        nests[j].row == row and nests[j].key == nests[i].key and verdicts[j] is :counted(_)
      }
    }
  }
}

// Whether each record has a verdict that's true of it, no nest is counted twice, and none is lost
// as a repeat.
pub spec fn is_screened(verdicts: [Verdict], nests: [Nest], width: Metres?) -> Bool {
  verdicts.size == nests.size
    and are_repeats_counted(verdicts, nests)
    and every i in 0..nests.size {
      is_true_of(verdicts[i], nests[i], width) and every j in 0..i {
        if verdicts[i] is :counted(_) and verdicts[j] is :counted(_) {
          nests[i].key != nests[j].key
        }
      }
    }
}

// Returns a verdict for each nest, in the same order.
pub fn screen(nests: [Nest], width: Metres?) -> List<Verdict> {
  claim is_screened(result, nests, width)

  var verdicts = List<Verdict>(), counted_at = Map<NameKey, Size>()
  for at, nest in nests {
    invariant verdicts.size == at and are_repeats_counted(verdicts, nests)
    invariant every key, first in counted_at {
      first < at and nests[first].key == key and verdicts[first] is :counted(_)
    }

    verdict = nest.judge(width)
    if verdict is :excluded(_) {
      verdicts.push(verdict)
    } else if counted_at.get(nest.key) is some(first) {
      verdicts.push(:excluded(:repeat_of(nests[first].row)))
    } else {
      counted_at[nest.key] = at
      verdicts.push(verdict)
    }
  }

  verdicts
}

pub fn sightings(verdicts: [Verdict]) -> List<Sighting> {
  claim result.size == verdicts.count(verdict => verdict is :counted(_))
  claim every sighting: Sighting {
    result.count_of(sighting)
      == verdicts.count(verdict => verdict is :counted(seen) and seen == sighting)
  }

  verdicts.filter_map(verdict => if verdict is :counted(sighting) { sighting } else { none })
}

// Returns the width that leaves out the farthest 5% of nests, since a few stray ones would bend the
// whole curve. Returns none if there are no nests to go by.
pub fn usual_width(nests: [Nest]) -> Metres? {
  distances = sightings(screen(nests, none)).map(sighting => sighting.distance).sorted()
  distances[..distances.size - distances.size / 20].last()
}

// The records on one habitat's lines, whatever became of them.
pub data RecordCount { total: Int = 0, excluded_by_team: Int = 0 }

// So many exclusions suggest that the column holds something other than reasons.
pub fn RecordCount.is_suspect(self) -> Bool { 3 * @excluded_by_team > @total }

spec fn is_in_habitat(nest: Nest, habitat: Int, lines: [Line]) -> Bool {
  nest.line is some(line) and line < lines.size and lines[line].habitat == habitat
}

pub spec fn is_record_count_of(
  count: RecordCount,
  habitat: Int,
  nests: [Nest],
  lines: [Line],
) -> Bool {
  count.total == nests.count(nest => is_in_habitat(nest, habitat, lines))
    and count.excluded_by_team
      == nests.count(nest => is_in_habitat(nest, habitat, lines) and nest.team_reason is not none)
}

// Returns a count for each of the survey's habitats.
pub fn count_records(nests: [Nest], survey: Survey) -> List<RecordCount> {
  claim result.size == survey.habitats.size
  claim every at, count in result { is_record_count_of(count, at, nests, survey.lines) }

  var counts = List.filled(survey.habitats.size, RecordCount {})
  for nest in nests {
    line = nest.line else continue
    edit count = counts[survey.lines[line].habitat]
    count.total += 1
    if nest.team_reason is not none { count.excluded_by_team += 1 }
  }

  counts
}
