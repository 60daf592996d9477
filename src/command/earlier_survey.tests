// The files of an earlier survey: which are needed, what they may name, and mistakes in them.
import server/scenarios { run_command, write_file }
import ../main {
  both_surveys, comparison_of, refusal, reports_alone, small, with_resurvey, with_survey,
}
import ../notation
import ../samples

test "an earlier survey needs both its lines and its nests" with scenarios {
  with_survey(samples.peat_and_bare_hill(), () => {
    for (given, missing) in [
      ("--earlier-lines lines", "--earlier-nests"),
      ("--earlier-lines lines --earlier-rates rates", "--earlier-nests"),
      ("--earlier-nests nests", "--earlier-lines"),
      ("--earlier-nests nests --earlier-rates rates", "--earlier-lines"),
      ("--earlier-rates rates", "--earlier-lines"),
    ] {
      expect run_command("lines nests rates {given}")
        == refusal("an earlier survey needs {missing} (see --help)")
    }
  })
}

test "a mistake in any file of either survey stops the run, and names that file" with scenarios {
  file = each("lines", "nests", "rates", "old-lines", "old-nests", "old-rates")
  with_resurvey(samples.peat_earlier, samples.peat_now, () => {
    write_file("old-rates", notation.rates_csv)
    write_file(file, "line,habitat,length_km,nest,distance_m,exclude,rate,estimate,se\nx\n")
    expect run_command("{both_surveys} --earlier-rates old-rates")
      == refusal("{file}, row 2: it has 1 cell, and not 9")
  })
}

const burnt_decay = "days_to_decay,Burnt,150,30\n"
const ridge_decay = "days_to_decay,Ridge,200,30\n"

test "rates that serve both surveys may name a habitat that only one has" with scenarios {
  with_resurvey(samples.burnt_and_peat, samples.peat_and_ridge, () => {
    write_file("areas", "habitat,area_km2\nPeat,400\nRidge,50\n")
    write_file("rates", notation.rates_csv + burnt_decay + ridge_decay)
    ran = run_command("{both_surveys} {small} --areas areas")

    write_file("rates", notation.rates_csv + ridge_decay)
    write_file("old-rates", notation.rates_csv + burnt_decay)
    expect ran == comparison_of(reports_alone("{small} --areas areas", "old-rates"), """
      CHANGE IN ORANGUTANS PER KM²
      Habitat  Earlier   Now  Ratio     95% range  Trend    Largest uncertainty
      Peat        1.02  0.94   0.92  0.42 to 2.00  unclear  nest counts on the lines (70%)
      Ridge          -  0.36      -             -  unclear  -
      Burnt       0.73     -      -             -  unclear  -
      Overall        -     -      -             -  unclear  -
      """)
  })
}

test "rates that serve both surveys are checked for the earlier one's habitats too" with scenarios {
  with_resurvey(samples.burnt_and_peat, samples.peat_and_ridge, () => {
    usual = notation.rates_csv.replace(",,250", ",Peat,250") + ridge_decay
    for (rows, message) in [
      ("", "rates: there's no days_to_decay for Burnt"),
      ("days_to_decay,Heath,150,30", "rates, row 6: no line is in the habitat Heath"),
      ("days_to_decay,Burnt,150,", "rates, row 6: se is blank"),
      (
        "days_to_decay,Burnt,9,1\ndays_to_decay,BURNT,9,1",
        "rates, row 7: days_to_decay was already given in row 6",
      ),
    ] {
      write_file("rates", usual + rows)
      expect run_command(both_surveys) == refusal(message)
    }
  })
}

test "a habitat that only the earlier survey has needs its rates too" with scenarios {
  burnt = "B1,Burnt,1 7.7 19.4 14.0 B2,Burnt,1 5.3 1.0 10.5 3.1"
  with_resurvey("{samples.open_peat} {burnt}", samples.open_peat, () => {
    write_file("rates", notation.rates_csv.replace(",,250", ",Peat,250"))
    expect run_command(both_surveys) == refusal("rates: there's no days_to_decay for Burnt")
  })
}

test "a file that serves one survey can't name the other's habitats" with scenarios {
  with_resurvey(samples.burnt_and_peat, samples.peat_and_ridge, () => {
    write_file("areas", "habitat,area_km2\nPeat,400\nRidge,50\nBurnt,9\n")
    expect run_command("{both_surveys} --areas areas")
      == refusal("areas, row 4: no line is in the habitat Burnt")

    write_file("old-rates", notation.rates_csv + ridge_decay)
    expect run_command("{both_surveys} --earlier-rates old-rates")
      == refusal("old-rates, row 5: no line is in the habitat Ridge")

    write_file("rates", notation.rates_csv + burnt_decay)
    expect run_command("{both_surveys} --earlier-rates old-rates")
      == refusal("rates, row 5: no line is in the habitat Burnt")
  })
}
