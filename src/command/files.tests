// Reading a survey's files as people type them, and refusing their mistakes.
import server/scenarios { run_command, write_file }
import ../main { add_rows, notes_in, refusal, rows_in, saved_report, small, success, with_survey }
import ../samples

test "a mistake is reported with its file and row" with scenarios {
  with_survey(samples.peat_and_bare_hill(), () => {
    expect run_command("absent nests rates") == refusal("absent: no such file or folder")
    add_rows("lines", "P1,Peat,1\n")
    expect run_command("lines nests rates") == refusal("lines, row 6: line P1 is listed twice")
  })
}

test "ditto marks don't make the nests between them vanish" with scenarios {
  with_survey(samples.peat_and_bare_hill(), () => {
    add_rows("nests", "a,P1,3,bear\nb,P1,4,\"\nc,P1,5,\nd,P1,6,bear\ne,P1,7,\"\n")
    advice = "remove the quote, or the cell's line breaks"
    expect run_command("lines nests rates")
      == refusal("nests, row 3: a quote joins what look like several rows into one: {advice}")
  })
}

test "spaces that can't be seen don't split a habitat or a group, or hide a column" with scenarios {
  // Here ~ stands for a no-break space.
  lines = """
    line,habitat,length_km,curve_group~
    P1,Peat swamp,1,
    P2,Peat swamp,1,
    P3,Peat~swamp,1,
    P4,Peat  swamp,1,
    S1,Lowland,1,Dry land
    S2,Lowland,1,Dry land
    S3,Lowland,1,Dry land
    S4,Lowland,1,Dry land
    H1,Hill,1,Dry~land
    H2,Hill,1,Dry~land
    H3,Hill,1,Dry~land
    H4,Hill,1,Dry~land
    """
  with_survey("{samples.clear_peat} {samples.swamp} {samples.hill_of_nine}", () => {
    write_file("lines", lines.replace("~", "\u{a0}"))
    ran = run_command("lines nests rates {small}")
    expect rows_in(ran, "SURVEY").has("Peat swamp 4 0 4.000 40")
    expect notes_in(ran) == [
      "Hill: it has fewer than 20 nests, so it uses the visibility curve of the group Dry land.",
    ]
    expect ran == success(saved_report("unseen_spaces"))
  })
}
