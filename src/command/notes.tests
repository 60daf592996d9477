// The notes on a habitat's estimate. Those on exclusions and groups are tested with their subjects.
import server/scenarios { run_command, write_file }
import ../main { add_rows, edit_file, notes_in, saved_report, small, success, with_survey }
import ../notation { dealt, in_group }
import ../samples

test "a habitat's notes come in order" with scenarios {
  with_survey(samples.peat_and_bare_hill(70), () => {
    add_rows("nests", List.filled_by(30, at => "z{at},P1,0,\n").join("") + "h,H1,40,\n")
    notes = notes_in(run_command("lines nests rates --width 40"))
    expect notes.filter_map(note => note.cut(',').0.strip_prefix("Hill: ")) == [
      "it has fewer than 60 nests",
      "its nests are farther from the line than the rest",
      "its curve fits poorly",
      "its range is very wide",
    ]
  })
}

test "a habitat can have six notes at once, in order" with scenarios {
  hill = in_group("Dry", "H1,Hill,1 3:squirrel 7:old H2,Hill,1 19.5 22 24 H3,Hill,1")
  with_survey("{samples.heaped_peat} {hill}", () => {
    ran = run_command("lines nests rates {small}")
    expect notes_in(ran).filter_map(note => note.cut(',').0.strip_prefix("Hill: ")) == [
      "the team excluded 2 of its 5 records. Check the exclude column.",
      "its group Dry has fewer than 20 nests.",
      "it has fewer than 20 nests",
      "its nests are farther from the line than the rest",
      "its curve fits poorly",
      "its range is very wide",
    ]
    expect ran == success(saved_report("six_notes"))
  })
}

test "a habitat with no estimate is told only why, and of its exclusions" with scenarios {
  hill = "H1,Hill,1 {"5 ".repeat(5)} H2,Hill,1 {"5 ".repeat(7)}"
  scrub = "S1,Scrub,1 {"5:old ".repeat(6)} 5 5 5 S2,Scrub,1 {"5 ".repeat(7)}"
  with_survey("{samples.open_peat} {in_group("Thick", "{hill} {scrub}")}", () => {
    ran = run_command("lines nests rates {small}")
    expect notes_in(ran) == [
      "Hill: no estimate, since no curve can be fitted to the distances.",
      "Scrub: the team excluded 6 of its 16 records. Check the exclude column.",
      "Scrub: no estimate, since no curve can be fitted to the distances.",
    ]
    expect ran.exit_code == 1 and ran.stdout == saved_report("no_curve_for_group")
  })
}

test "a survey with no nests, or all at one distance, has no estimate" with scenarios {
  with_survey(samples.peat_and_bare_hill(), () => {
    expect run_command("lines nests rates").exit_code == 1

    add_rows("nests", List.filled_by(60, at => "n{at},P1,0,\n").join(""))
    on_the_line = run_command("lines nests rates")
    expect on_the_line.exit_code == 1
    expect on_the_line.stdout.contains("Peat: no estimate, since no curve can be fitted")
  })
}

test "a habitat that borrows a curve is warned of if its nests are nearer" with scenarios {
  with_survey("{samples.small_peat} {dealt("Hill", 6, "0.5 1.4 2.6 3.9 5.8 6.7")} 40", () => {
    ran = run_command("lines nests rates {small}")
    expect notes_in(ran).any(note => note.starts_with("Hill: its nests are nearer to the line"))
    expect ran == success(saved_report("nearer_nests"))
  })
}

test "nests that are only as much nearer as luck allows get no warning" with scenarios {
  with_survey("{samples.small_peat} {dealt("Hill", 6, "0.5 1.4 2.6 3.9 5.8 7.2")} 40", () => {
    ran = run_command("lines nests rates {small}")
    expect not notes_in(ran).any(note => note.contains("nearer"))
    expect ran == success(saved_report("nearer_by_luck"))
  })
}

test "a habitat that borrows a curve is warned of if its nests are farther" with scenarios {
  with_survey("{samples.small_peat} B1,Burnt,1 13.5 17.9 20.4 23.1", () => {
    ran = run_command("lines nests rates {small}")
    expect notes_in(ran).any(note => note.starts_with("Burnt: its nests are farther from the line"))
    expect ran == success(saved_report("farther_nests"))
  })
}

test "a habitat with its own curve isn't warned of, however near its nests are" with scenarios {
  distances = """
    0.2 0.6 0.9 1.3 1.7 2.0 2.3 2.7 3.0 3.4 3.9 4.2
    4.7 5.1 5.6 6.1 6.7 7.3 7.9 8.7 9.5 10.6 11.8 13.4
    """
  with_survey("{samples.small_peat} {dealt("Hill", 6, distances)}", () => {
    ran = run_command("lines nests rates {small}")
    expect notes_in(ran).is_empty()
    expect ran == success(saved_report("own_near_nests"))
  })
}

test "a habitat with no estimate isn't warned of, however far its nests are" with scenarios {
  with_survey(samples.peat_and_bare_hill(30), () => {
    add_rows("nests", "h1,H1,29,\nh2,H2,30,\n")
    expect notes_in(run_command("lines nests rates --width 30"))
      .all(note => { note.contains("no estimate") })
  })
}

test "a heap of zeros, and a habitat with one line, each get a warning" with scenarios {
  with_survey("{samples.peat_and_bare_hill(70)} K1,Karst,1", () => {
    add_rows("nests", List.filled_by(30, at => "z{at},P1,0,\n").join(""))
    printed = run_command("lines nests rates").stdout
    expect printed.contains("Peat: its curve fits poorly")
    expect printed.contains("Karst: no range") and not printed.contains("Peat: no range")
  })
}

test "lines that count as one give no range, and the notes say why" with scenarios {
  with_survey(samples.unequal_lines, () => {
    ran = run_command("lines nests rates {small}")
    expect notes_in(ran) == [
      "Peat: no range, since one line is most of its distance.",
      "Hill: no range, since one line is most of its distance.",
    ]
    expect ran == success(saved_report("unequal_lines"))
  })
}

test "a very wide range is explained, with or without areas, unless no nest was seen"
    with scenarios {
  with_survey("{samples.small_peat} {dealt("Tiny", 2, "5")} {dealt("Empty", 2)}", () => {
    write_file("areas", "habitat,area_km2\nPeat,400\nTiny,10\nEmpty,10\n")
    with_areas = run_command("lines nests rates {small} --areas areas")
    expect notes_in(with_areas).filter(note => note.contains("very wide"))
      == ["Tiny: its range is very wide, which widens any total too. More lines would narrow it."]
    expect with_areas == success(saved_report("very_wide_range"))

    expect notes_in(run_command("lines nests rates {small}")) == notes_in(with_areas)
  })
}

test "a habitat with its own curve can have a very wide range too" with scenarios {
  with_survey(samples.peat_and_bare_hill(70), () => {
    edit_file("nests", text => text.replace("P2", "P1"))
    expect notes_in(run_command("lines nests rates"))
      .has("Peat: its range is very wide, which widens any total too. More lines would narrow it.")
  })
}
