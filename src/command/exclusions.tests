// Which nest records count, and what the report says of the rest.
import server/scenarios { run_command }
import ../main {
  add_rows, edit_file, notes_in, refusal, rows_in, saved_report, small, success, with_survey,
}
import ../samples

test "every line and every nest is accounted for" with scenarios {
  with_survey(samples.peat_and_bare_hill(), () => {
    rows = "a,P1,3,\nb,P1,31.5,\nc,X9,2,\nd,H1,,\ne,H1,4,eagle's nest\na,P1,3,\nf,H2,30,\n"
    add_rows("nests", rows)
    ran = run_command("lines nests rates --width 30")
    expect rows_in(ran, "SURVEY").has("Nest records: 7 (2 counted, 5 excluded)")
    expect rows_in(ran, "SURVEY").last_items(2) == ["Peat 2 1 2.500 1", "Hill 2 1 3.000 1"]
    expect ran.stdout == saved_report("every_reason")
  })
}

test "a nest with \"no\" under exclude is counted, and other text still excludes" with scenarios {
  with_survey(samples.small_peat, () => {
    for word in ["no", " No ", "N", "FALSE", "0", "NA", "n/a", "-"] {
      edit_file("nests", text => text.replace_first(",\n", ",{word}\n"))
    }

    add_rows("nests", "x1,P1,3,yes\nx2,P1,4,no leaves left\nx3,P2,5,1\nx4,P2,,no\nx5,P3,31,no\n")
    add_rows("nests", "p1,P1,0.4,\n")
    ran = run_command("lines nests rates {small}")
    expect rows_in(ran, "SURVEY").has("Nest records: 30 (24 counted, 6 excluded)")
    expect rows_in(ran, "EXCLUDED NESTS").has("27 x2 excluded by the team: no leaves left")
    expect ran == success(saved_report("words_for_no"))
  })
}

test "\"no\" under exclude doesn't settle which of two places a nest is in" with scenarios {
  with_survey(samples.small_peat, () => {
    add_rows("nests", "p1,P2,9,no\n")
    advice = "rename one, or give one a reason under exclude"
    expect run_command("lines nests rates {small}")
      == refusal("nests, row 26: nest p1 is somewhere else in row 2: {advice}")
  })
}

test "a habitat's first note says if the team excluded over a third of its records" with scenarios {
  written = """
    {samples.open_peat}
    L1,Lowland,1 10.1:none 21.2:none 0.6:none 12.0:none
    L2,Lowland,1 7.0:none 8.5:none 4.3:none
    L3,Lowland,1 17.0:none 5.6:none 1.8:none 14.2:none 3.0:none
    H1,Hill,1 6.3:squirrel 9.3:no
    H2,Hill,1 18.8:old
    H3,Hill,1 1.2 13.0 3.7
    S1,Scrub,1 6.7 14.8:no 2.7
    S2,Scrub,1 11.5 19.9
    S3,Scrub,1 :0.9 :8.9 :4.6
    """
  with_survey(written, () => {
    ran = run_command("lines nests rates {small}")
    expect notes_in(ran).filter(note => note.contains("excluded")) == [
      "Lowland: the team excluded 12 of its 12 records. Check the exclude column.",
      "Scrub: the team excluded 3 of its 8 records. Check the exclude column.",
    ]
    expect ran == success(saved_report("many_exclusions"))
  })
}

// With so few values, rows often repeat one another. X9 isn't in the lines file.
type LineName = p1 | p2 | h1 | x9

table Place | cell: Str {
  blank     | ""
  near      | "3"
  edge      | "30.0"
  beyond    | "30.001"
}

type NestName = a | b | c | d | e

data Record {
  name: NestName,
  line: LineName,
  place: Place,
  is_struck_out: Bool,
  is_upper_case: Bool,
}

type Records = List<Record> where it.size <= 8

fn Record.is_usable(self) -> Bool { not @is_struck_out and @line != :x9 and @place != :blank }

// Why the record at `at` is left out, going by README.md and NOTES.md alone.
fn plain_reason(records: [Record], at: Int) -> Text? {
  record = records[at]
  if record.is_struck_out { return "excluded by the team: bear" }
  if record.line == :x9 { return "its line isn't in the lines file" }
  if record.place == :blank { return "no distance was recorded" }
  if record.place == :beyond { return "outside the strip, at 30.001 m" }
  first = try records[..at].find_where(other => other.name == record.name and other.is_usable())
  "already counted in row {first + 2}"
}

fn has_a_nest_in_two_places(records: [Record]) -> Bool {
  usable = records.filter(record => record.is_usable())
  usable.any(a => usable.any(b => a.name == b.name and (a.line, a.place) != (b.line, b.place)))
}

// What's said of a habitat that has these records, before the note that it has no estimate.
fn plain_warnings(habitat: Str, records: [Record]) -> List<Text> {
  struck_out = records.count(record => record.is_struck_out)
  if F64(struck_out) <= F64(records.size) / 3.0 { return [] }
  share = "{struck_out} of its {records.size} records"
  ["{habitat}: the team excluded {share}. Check the exclude column."]
}

test "the report accounts for any records as a plain reading of the rules does" (records: Records)
    with scenarios {
  var rows = "", exclusions = List<Text>(), counts = [0; 4]
  for at, record in records {
    name: Text = if record.is_upper_case {
      record.name.name.upper_ascii()
    } else {
      record.name.name
    }

    why = if record.is_struck_out { "bear" } else { "" }
    rows.add("{name},{record.line.name},{record.place.cell},{why}\n")
    if plain_reason(records, at) is some(reason) {
      exclusions.push("{at + 2} {name} {reason}")
    } else {
      counts[Int(record.line)] += 1
    }
  }

  [p1, p2, h1, _] = counts
  with_survey(samples.peat_and_bare_hill(), () => {
    add_rows("nests", rows)
    ran = run_command("lines nests rates --width 30")
    if has_a_nest_in_two_places(records) {
      expect ran.exit_code == 2 and ran.stderr.contains("is somewhere else")
      return
    }

    printed = ran.stdout.lines().map(line => line.words().list().join(" "))
    expect printed.has(
      "Nest records: {records.size} ({p1 + p2 + h1} counted, {exclusions.size} excluded)"
    )
    expect printed.has("Peat 2 {Int(p1 == 0) + Int(p2 == 0)} 2.500 {p1 + p2}")
    expect printed.has("Hill 2 {Int(h1 == 0) + 1} 3.000 {h1}")
    heading = printed.find("EXCLUDED NESTS") else panic("there's no list")
    expect printed[heading + 2..] == exclusions

    for (habitat, own) in [
      ("Peat", records.filter(record => record.line is :p1 | :p2)),
      ("Hill", records.filter(record => record.line == :h1)),
    ] {
      notes = notes_in(ran).filter(note => note.starts_with(habitat))
      expect notes[..notes.size - 1] == plain_warnings(habitat, own)
    }
  })
}
