// The table of changes since an earlier survey.
import server/scenarios { CommandResult, run_command, write_file }
import ../main {
  add_rows, both_surveys, comparison_of, edit_file, reports_alone, rows_in, saved_report, small,
  success, with_resurvey,
}
import ../notation { in_group }
import ../samples

fn changes_in(ran: CommandResult) -> List<Text> { rows_in(ran, "CHANGE IN ORANGUTANS PER KM²") }

test "a fall shows although the two densities' ranges overlap" with scenarios {
  with_resurvey(samples.peat_earlier, samples.peat_now, () => {
    expect run_command("{both_surveys} {small}") == comparison_of(reports_alone(), """
      CHANGE IN ORANGUTANS PER KM²
      Habitat  Earlier   Now  Ratio     95% range  Trend  Largest uncertainty
      Peat        1.45  0.56   0.39  0.22 to 0.69  fell   nest counts on the lines (58%)
      """)
  })
}

test "lines match by name, and each survey has its own strip and exclusions" with scenarios {
  with_resurvey(samples.six_lines, samples.three_lines_kept, () => {
    add_rows("old-nests", "x1,P1,3,squirrel\nx2,P7,4,\n")
    options = "--min-sightings 20"
    expect run_command("{both_surveys} {options}") == comparison_of(reports_alone(options), """
      CHANGE IN ORANGUTANS PER KM²
      Habitat  Earlier   Now  Ratio     95% range  Trend    Largest uncertainty
      PEAT        0.80  0.75   0.93  0.21 to 4.08  unclear  nest counts on the lines (89%)
      """)
  })
}

test "names match between the surveys, and in their rates, whatever their spaces" with scenarios {
  with_resurvey(samples.patchy_peat_earlier, samples.patchy_peat_now, () => {
    for (prefix, space) in [("", " "), ("old-", "\u{a0}")] {
      edit_file(
        "{prefix}lines",
        text => text.replace("\nP", "\nP{space}").replace("Peat", "Peat swamp"),
      )
      edit_file("{prefix}nests", text => text.replace(",P", ",P{space}"))
    }

    add_rows("rates", "days_to_decay,peat \u{a0}SWAMP,365,70\n")
    ran = run_command("{both_surveys} {small}")
    expect changes_in(ran)[1].starts_with("Peat swamp 1.37 0.56 0.41 0.23 to 0.74 fell")
    expect ran == success(saved_report("spaces_across_surveys"))
  })
}

test "a rate cancels if it's copied into the earlier file, but not if it has changed"
    with scenarios {
  with_resurvey(samples.peat_earlier, samples.peat_now, () => {
    command = "{both_surveys} {small} --earlier-rates old-rates"
    write_file("old-rates", notation.rates_csv.replace(",,250,35", ",Peat,250.0,35.0"))
    expect run_command(command) == run_command("{both_surveys} {small}")

    write_file("old-rates", notation.rates_csv.replace("250,35", "320,110"))
    expect run_command(command) == comparison_of(reports_alone(small, "old-rates"), """
      CHANGE IN ORANGUTANS PER KM²
      Habitat  Earlier   Now  Ratio     95% range  Trend    Largest uncertainty
      Peat        1.13  0.56   0.50  0.21 to 1.19  unclear  nest decay time (64%)
      """)
  })
}

test "eighty metres of empty lines don't turn unclear into fell" with scenarios {
  with_resurvey(samples.long_lines_earlier, samples.long_lines_now, () => {
    ran = run_command("{both_surveys} --width 25")
    expect changes_in(ran)[1].starts_with("Peat 2.98 1.97 0.66 0.42 to 1.04 unclear")
    expect ran == success(saved_report("short_empty_lines"))
  })
}

test "a ratio has no range with no nests or one line, and then nor has Overall" with scenarios {
  with_resurvey(samples.before_fire, samples.after_fire, () => {
    write_file("areas", "habitat,area_km2\nPeat,400\nBurnt,100\nRegrown,30\nEmpty,20\nSingle,10\n")
    options = "{small} --areas areas"
    expect run_command("{both_surveys} {options}") == comparison_of(reports_alone(options), """
      CHANGE IN ORANGUTANS PER KM²
      Habitat  Earlier   Now  Ratio     95% range  Trend    Largest uncertainty
      Peat        0.89  0.94   1.05  0.48 to 2.30  unclear  nest counts on the lines (64%)
      Burnt       0.87  0.00   0.00             -  fell     -
      Regrown     0.00  0.10      -             -  unclear  -
      Empty       0.00  0.00      -             -  unclear  -
      Single      1.31  0.15   0.11             -  unclear  -
      Overall     0.82  0.68   0.83             -  unclear  -
      """)
  })
}

test "a survey with no estimate shows no trend" with scenarios {
  with_resurvey(samples.too_few_nests, samples.peat_now, () => {
    expect run_command("{both_surveys} {small}").stdout
      == comparison_of(reports_alone(), """
        CHANGE IN ORANGUTANS PER KM²
        Habitat  Earlier   Now  Ratio  95% range  Trend    Largest uncertainty
        Peat           -  0.56      -          -  unclear  -
        """).stdout
  })
}

test "both reports are printed, with exit code 1, if either survey has no estimate" with scenarios {
  surveys: List<Text> = [samples.too_few_nests, samples.peat_now]
  first = each(0, 1)
  with_resurvey(surveys[first], surveys[1 - first], () => {
    ran = run_command("{both_surveys} {small}")
    expect ran.exit_code == 1 and ran.stdout.ends_with(reports_alone())
  })
}

test "Overall weights each survey's densities by today's areas" with scenarios {
  // Every line has these nests, so a line's density is 3.03 divided by its length.
  seen = samples.two_dozen_nests
  with_resurvey("H,hill,1 {seen} P,peat,2 {seen}", "P,Peat,4 {seen} H,Hill,10 {seen}", () => {
    write_file("areas", "habitat,area_km2\nHill,100\nPeat,300\n")
    options = "{small} --areas areas"
    expect run_command("{both_surveys} {options}") == comparison_of(reports_alone(options), """
      CHANGE IN ORANGUTANS PER KM²
      Habitat  Earlier   Now  Ratio  95% range  Trend    Largest uncertainty
      Peat        1.51  0.76   0.50          -  unclear  -
      Hill        3.03  0.30   0.10          -  unclear  -
      Overall     1.89  0.64   0.34          -  unclear  -
      """)
  })
}

test "Overall follows the habitat that has most of the orangutans" with scenarios {
  with_resurvey(samples.hill_and_peat, samples.peat_and_hill, () => {
    write_file("rates", notation.rates_csv + "days_to_decay,Peat,365,70\n")
    write_file("areas", "habitat,area_km2\nPeat,400\nHill,40\n")
    options = "{small} --areas areas"
    expect run_command("{both_surveys} {options}") == comparison_of(reports_alone(options), """
      CHANGE IN ORANGUTANS PER KM²
      Habitat  Earlier   Now  Ratio     95% range  Trend  Largest uncertainty
      Peat        1.24  0.48   0.38  0.21 to 0.69  fell   nest counts on the lines (64%)
      Hill        0.34  1.12   3.30  1.54 to 7.21  rose   nest counts on the lines (83%)
      Overall     1.16  0.53   0.46  0.27 to 0.78  fell   nest counts on the lines (59%)
      Hill: its curve's source changed, so its range is stretched.
      """)
  })
}

test "one nest fewer, which makes a habitat borrow, isn't a fall" with scenarios {
  set_time_limit(120s)
  earlier = "{samples.open_forest} {samples.hill_of_sixty}"
  with_resurvey(earlier, "{samples.open_forest} {samples.hill_of_fifty_nine}", () => {
    ran = run_command("{both_surveys} --width 25")
    expect changes_in(ran)[2].starts_with("Hill 1.57 0.74 0.47 0.30 to 1.55 unclear")
    expect changes_in(ran)[3] == "Hill: its curve's source changed, so its range is stretched."
    expect ran == success(saved_report("one_nest_fewer"))
  })
}

test "each survey of a comparison has its own groups" with scenarios {
  with_resurvey(samples.hill_earlier, samples.hill_now, () => {
    ran = run_command("{both_surveys} {small}")
    (today, some(earlier)) = ran.stdout.cut_text("EARLIER SURVEY") else panic("there's one report")
    expect today.contains("Group Thick") and not earlier.contains("Group")
    expect ran == success(saved_report("groups_today_only"))
  })
}

test "each change of source stretches Overall too, and a real fall still shows" with scenarios {
  set_time_limit(120s)
  thick = "{samples.thick_swamp} {samples.unburnt_hill}"
  earlier = "{samples.unburnt_open} {thick} {samples.burnt_earlier}"
  now = "{samples.unburnt_open} {in_group("Thick", thick)} {samples.burnt_now}"
  with_resurvey(earlier, now, () => {
    write_file("areas", "habitat,area_km2\nOpen,100\nSwamp,80\nHill,150\nBurnt,60\n")
    ran = run_command("{both_surveys} {small} --areas areas")
    expect changes_in(ran)[4].starts_with("Burnt 1.05 0.13 0.13 0.02 to 0.56 fell")
    expect changes_in(ran)[5].starts_with("Overall 1.59 1.68 1.06 0.61 to 1.57 unclear")
    expect ran == success(saved_report("two_new_sources"))
  })
}

test "a group that keeps its name is the same source, even if it gains a habitat" with scenarios {
  open = in_group("Dry", samples.clear_peat.replace("Peat", "Open"))
  hill = "H1,Hill,1,Dry 7.4 10.8 17.6 H2,Hill,1,Dry 8.9 6.0 H3,Hill,1,Dry 3.7 0.5 4.8 1.5"
    + " H4,Hill,1,Dry 13.2 2.6"
  now = "{open} {in_group("Dry", samples.thick_swamp)} {hill}"
  with_resurvey("{open} {samples.thick_swamp} {hill}", now, () => {
    ran = run_command("{both_surveys} {small}")
    expect not ran.stdout.contains("stretched")
    expect ran == success(saved_report("group_gains_a_habitat"))
  })
}
