// Reading a survey's files as people type them, and refusing their mistakes.
import server/scenarios { run_command, write_file }
import ../main {
  add_rows, edit_file, notes_in, refusal, rows_in, saved_report, small, success, with_survey,
}
import ../samples

// The nests file with a byte-order mark, CR LF, its columns in another order, one more column and
// a blank row.
fn as_exported(nests_file: Str) -> Text {
  var text = "\u{feff}Line,Nest,Tree,Exclude,Distance_m\r\n"
  for row in nests_file.lines()[1..] {
    [nest, line, distance, exclude] = row.split(',').list() else panic("a row has four cells")
    text.add("{line},{nest},\"fig, old\",{exclude},{distance}\r\n")
  }

  "{text},,,,\r\n"
}

test "files are read as a spreadsheet saves them" with scenarios {
  with_survey(samples.shouldered_peat, () => {
    edit_file("lines", text => text.replace("\n", "\r\n"))
    edit_file("nests", as_exported)
    ran = run_command("lines nests rates")
    expect rows_in(ran, "SURVEY").has("Nest records: 120 (114 counted, 6 excluded)")
    expect ran == success(saved_report("spreadsheet"))
  })
}

test "a mistake is reported with its file and row" with scenarios {
  with_survey(samples.peat_and_bare_hill(), () => {
    expect run_command("absent nests rates") == refusal("absent: no such file or folder")
    add_rows("lines", "P1,Peat,1\n")
    expect run_command("lines nests rates") == refusal("lines, row 6: line P1 is listed twice")
  })
}

test "ditto marks don't make the nests between them vanish" with scenarios {
  surveys: List<Text> = [
    "P1,Peat,1 3:bear 4:\" 5 6:bear 7:\"",
    samples.open_peat.replace("9.4 0.9 4.3 0.5 19.9", "9.4:bear 0.9:\" 4.3 0.5:bear 19.9:\""),
  ]
  with_survey(each(surveys), () => {
    advice = "remove the quote, or the cell's line breaks"
    expect run_command("lines nests rates")
      == refusal("nests, row 3: a quote joins what look like several rows into one: {advice}")
  })
}

test "spaces that can't be seen don't split a habitat or a group, or hide a column" with scenarios {
  // Here ~ stands for a no-break space.
  lines = """
    line,habitat,length_km,curve_group~
    P1,Peat swamp,1,
    P2,Peat swamp,1,
    P3,Peat~swamp,1,
    P4,Peat  swamp,1,
    S1,Lowland,1,Dry land
    S2,Lowland,1,Dry land
    S3,Lowland,1,Dry land
    S4,Lowland,1,Dry land
    H1,Hill,1,Dry~land
    H2,Hill,1,Dry~land
    H3,Hill,1,Dry~land
    H4,Hill,1,Dry~land
    """
  with_survey("{samples.clear_peat} {samples.swamp} {samples.hill_of_nine}", () => {
    write_file("lines", lines.replace("~", "\u{a0}"))
    ran = run_command("lines nests rates {small}")
    expect rows_in(ran, "SURVEY").has("Peat swamp 4 0 4.000 40")
    expect notes_in(ran) == [
      "Hill: it has fewer than 20 nests, so it uses the visibility curve of the group Dry land.",
    ]
    expect ran == success(saved_report("unseen_spaces"))
  })
}
