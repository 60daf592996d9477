// Habitats that borrow the curve of their group.
import server/scenarios { CommandResult, run_command, write_file }
import ../main {
  add_rows, edit_file, notes_in, refusal, rows_in, saved_report, small, success, with_survey,
}
import ../notation { in_group }
import ../samples

// What each set of curves was fitted to, and how many nests that is, in the report's order.
fn curves_in(ran: CommandResult) -> List<Text> {
  rows_in(ran, "VISIBILITY CURVES").filter_map(row => {
    (source, some(_)) = row.cut_text(" half-normal") else return none
    Text(source)
  })
}

test "a sparse habitat borrows its group's curve, and isn't checked against the whole survey"
    with scenarios {
  with_survey(samples.thick_hill, () => {
    ran = run_command("lines nests rates --width 25")
    expect notes_in(ran)
      == ["Hill: it has fewer than 60 nests, so it uses the visibility curve of the group Thick."]
    expect ran == success(saved_report("thick_hill"))
  })
}

test "a group's curve is on the survey's strip, and is checked against its borrower's nests"
    with scenarios {
  with_survey(samples.farther_hill, () => {
    add_rows("nests", "x1,H1,2,squirrel\nx2,S2,41,\n")
    ran = run_command("lines nests rates --min-sightings 20")
    expect rows_in(ran, "SURVEY").has("Strip: 21.1 m on each side of the line")
    expect curves_in(ran).has("Group Thick 47")
    expect notes_in(ran).any(note => note.starts_with("Hill: its nests are farther from the line"))
    expect ran == success(saved_report("farther_than_group"))
  })
}

test "sparse habitats can make a curve between them, and the whole survey's comes last"
    with scenarios {
  with_survey(samples.sparse_pair, () => {
    edit_file("lines", text => text.replace("thick", " thick "))
    ran = run_command("lines nests rates {small}")
    expect curves_in(ran) == ["Peat 40", "Group thick 24", "Whole survey 70"]
    expect ran == success(saved_report("sparse_pair"))
  })
}

test "groups are listed in the order that they're first named" with scenarios {
  with_survey(samples.two_groups, () => {
    ran = run_command("lines nests rates {small}")
    expect curves_in(ran) == ["Peat 40", "Swamp 26", "Group Open 46", "Group Thick 35"]
    expect ran == success(saved_report("two_groups"))
  })
}

test "a group that nobody borrows from isn't listed" with scenarios {
  grouped = "{in_group("Open", samples.clear_peat)} {in_group("Thick", samples.swamp)}"
  with_survey("{grouped} {samples.ridge}", () => {
    ran = run_command("lines nests rates {small}")
    expect curves_in(ran) == ["Peat 40", "Swamp 26", "Whole survey 72"]
    expect ran == success(saved_report("unused_groups"))
  })
}

test "a group that's passed over, as a mistyped one is, is named in the notes" with scenarios {
  with_survey(samples.mistyped_group, () => {
    ran = run_command("lines nests rates {small}")
    expect notes_in(ran).has("Hill: its group Dri has fewer than 20 nests.")
    expect ran == success(saved_report("mistyped_group"))
  })
}

test "a group with too few nests only adds its notes, and a blank column adds nothing"
    with scenarios {
  survey = "{samples.one_line_of_peat} H1,Hill,1,Thick 0.5 1.4 2.6 3.9 0.1 0.8 S1,Scrub,1,Thick 2.2"
  with_survey(survey, () => {
    var grouped = run_command("lines nests rates {small}")
    expect notes_in(grouped)
      .has("Hill: it has fewer than 20 nests, so it uses the whole survey's visibility curve.")

    for habitat in ["Hill", "Scrub"] {
      note = "{habitat}: its group Thick has fewer than 20 nests.\n"
      expect grouped.stdout.count(note) == 1
      grouped.stdout = grouped.stdout.replace(note, "")
    }

    write_file("lines", notation.lines_csv(survey.replace("Thick", "")))
    expect run_command("lines nests rates {small}") == grouped
    write_file("lines", notation.lines_csv(survey.replace(",Thick", "")))
    expect run_command("lines nests rates {small}") == grouped
  })
}

test "a group whose nests determine no curve gives no estimate" with scenarios {
  zeros = "0 ".repeat(10)
  with_survey("{samples.one_line_of_peat} H1,Hill,1,Thick {zeros} S1,Scrub,1,Thick {zeros}", () => {
    ran = run_command("lines nests rates {small}")
    expect ran.exit_code == 1
    expect notes_in(ran).has("Hill: no estimate, since no curve can be fitted to the distances.")
    expect ran.stdout.contains("Group Thick") and not ran.stdout.contains("Whole survey")
  })
}

test "a habitat in two groups stops the run at the first row that disagrees" with scenarios {
  grouped = "{in_group("Open", samples.clear_peat)} {in_group("Thick", samples.swamp)}"
  hill = "H1,Hill,1,Thick 6.0 H2,Hill,1, H3,Hill,1,Open 4.7 H4,Hill,1,Open 1.5"
  with_survey("{grouped} {hill}", () => {
    expect run_command("lines nests rates {small}")
      == refusal("lines, row 12: Hill can't be in both the groups Thick and Open")
  })
}

test "a group's name can't break a note in two" with scenarios {
  with_survey("{samples.one_line_of_peat} H1,Hill,1,", () => {
    group = "\"Very\nthick\""
    write_file(
      "lines",
      "line,habitat,length_km,curve_group\nP1,Peat,1,{group}\nH1,Hill,1,{group}\n",
    )
    expect run_command("lines nests rates {small}").stdout
      .contains("the group Very\u{fffd}thick.\n")
  })
}
