// Runs the real main on a simulated machine. These helpers serve the tests in command/ too, which
// has a file for each subject.
import server/scenarios { CommandResult, read_file, run_command, write_file }
import ./notation { in_group }
import ./samples

// Plays a scene on a machine that has this survey in the files lines, nests and rates.
pub fn with_survey(written: Str, scene: fn()) {
  lines = notation.lines_csv(written)
  records = notation.nests_csv(written)
  scenarios.run(
    main,
    autostart: false,
    files: [("lines", lines), ("nests", records), ("rates", notation.rates_csv)],
    scene,
  )
}

// The earlier survey is in old-lines and old-nests.
pub fn with_resurvey(earlier: Str, now: Str, scene: fn()) {
  with_survey(now, () => {
    write_file("old-lines", notation.lines_csv(earlier))
    write_file("old-nests", notation.nests_csv(earlier))
    scene()
  })
}

pub fn edit_file(name: Str, edited: fn(Str) -> Text) {
  write_file(name, edited(read_file(name) else panic("there's no such file")))
}

pub fn add_rows(name: Str, rows: Str) { edit_file(name, text => "{text}{rows}") }

pub const small = "--min-sightings 20 --width 25"
pub const both_surveys = "lines nests rates --earlier-lines old-lines --earlier-nests old-nests"

pub fn success(stdout: Str) -> CommandResult { CommandResult { exit_code: 0, stdout } }

pub fn refusal(message: Str) -> CommandResult {
  CommandResult { exit_code: 2, stderr: "nest-density: {message}\n" }
}

const saved_reports = embed "command/reports/"

// A test first expects the lines that it's about, and then holds the rest to a saved report.
pub fn saved_report(name: Str) -> Text {
  saved =
    saved_reports.first_where(file => file.0 == "{name}.txt") else panic("there's no such report")
  saved.1.utf8_lossy()
}

// A comparison has most headings twice, and this takes the first.
fn lines_under(heading: Str, ran: CommandResult) -> List<Text> {
  printed = "\n{ran.stdout}"
  (_, some(rest)) = printed.cut_text("\n{heading}\n") else return []
  rest.cut_text("\n\n").0.lines().map(line => Text(line))
}

pub fn notes_in(ran: CommandResult) -> List<Text> { lines_under("NOTES", ran) }

// The rows of a table, with one space between their cells.
pub fn rows_in(ran: CommandResult, heading: Str) -> List<Text> {
  lines_under(heading, ran).map(line => line.words().list().join(" "))
}

test "a mistake is reported with its file and row" with scenarios {
  with_survey(samples.peat_and_bare_hill(), () => {
    expect run_command("absent nests rates") == refusal("absent: no such file or folder")
    add_rows("lines", "P1,Peat,1\n")
    expect run_command("lines nests rates") == refusal("lines, row 6: line P1 is listed twice")
  })
}

test "ditto marks don't make the nests between them vanish" with scenarios {
  with_survey(samples.peat_and_bare_hill(), () => {
    add_rows("nests", "a,P1,3,bear\nb,P1,4,\"\nc,P1,5,\nd,P1,6,bear\ne,P1,7,\"\n")
    advice = "remove the quote, or the cell's line breaks"
    expect run_command("lines nests rates")
      == refusal("nests, row 3: a quote joins what look like several rows into one: {advice}")
  })
}

test "an impossible width is refused" with scenarios {
  with_survey(samples.peat_and_bare_hill(), () => {
    for width in ["0", "-5", "nan", "1e99"] {
      expect run_command("lines nests rates --width {width}").exit_code == 2
    }
  })
}

test "a small survey has no estimate unless the minimum is lowered, which only goes so far"
    with scenarios {
  with_survey(samples.peat_and_bare_hill(59), () => {
    expect run_command("lines nests rates").exit_code == 1
    expect run_command("lines nests rates --min-sightings 19").exit_code == 2

    lowered = run_command("lines nests rates --min-sightings 40")
    expect lowered.exit_code == 0
    expect lowered.stdout.contains(
      "Hill: it has fewer than 40 nests, so it uses the whole survey's"
    )
  })
}

test "one nest in a long walk isn't shown as none" with scenarios {
  with_survey("{samples.peat_and_bare_hill(70)} K1,Karst,100 3", () => {
    printed = run_command("lines nests rates").stdout
    row = printed.lines().first_where(line => line.starts_with("Karst"))
      else panic("there's no row")
    expect row.words().get(1) == "0.2"
  })
}

// Runs each survey alone, and joins their reports as a comparison should.
fn reports_alone(options: Str = small, earlier_rates: Str = "rates") -> Text {
  now = run_command("lines nests rates {options}")
  earlier =
    run_command("old-lines old-nests {earlier_rates} {options.trim_suffix(" --areas areas")}")
  "{now.stdout}\nEARLIER SURVEY\n\n{earlier.stdout}"
}

fn comparison_of(reports: Str, changes: Str) -> CommandResult { success("{changes}\n\n{reports}") }

test "an earlier survey needs both its lines and its nests" with scenarios {
  with_survey(samples.peat_and_bare_hill(), () => {
    for (given, missing) in [
      ("--earlier-lines lines", "--earlier-nests"),
      ("--earlier-lines lines --earlier-rates rates", "--earlier-nests"),
      ("--earlier-nests nests", "--earlier-lines"),
      ("--earlier-nests nests --earlier-rates rates", "--earlier-lines"),
      ("--earlier-rates rates", "--earlier-lines"),
    ] {
      expect run_command("lines nests rates {given}")
        == refusal("an earlier survey needs {missing} (see --help)")
    }
  })
}

test "a mistake in any file of either survey stops the run, and names that file" with scenarios {
  file = each("lines", "nests", "rates", "old-lines", "old-nests", "old-rates")
  with_resurvey(samples.peat_earlier, samples.peat_now, () => {
    write_file("old-rates", notation.rates_csv)
    write_file(file, "line,habitat,length_km,nest,distance_m,exclude,rate,estimate,se\nx\n")
    expect run_command("{both_surveys} --earlier-rates old-rates")
      == refusal("{file}, row 2: it has 1 cell, and not 9")
  })
}

test "both reports are printed, with exit code 1, if either survey has no estimate" with scenarios {
  surveys: List<Text> = [samples.too_few_nests, samples.peat_now]
  first = each(0, 1)
  with_resurvey(surveys[first], surveys[1 - first], () => {
    ran = run_command("{both_surveys} {small}")
    expect ran.exit_code == 1 and ran.stdout.ends_with(reports_alone())
  })
}

const burnt_decay = "days_to_decay,Burnt,150,30\n"
const ridge_decay = "days_to_decay,Ridge,200,30\n"

test "rates that serve both surveys may name a habitat that only one has" with scenarios {
  with_resurvey(samples.burnt_and_peat, samples.peat_and_ridge, () => {
    write_file("areas", "habitat,area_km2\nPeat,400\nRidge,50\n")
    write_file("rates", notation.rates_csv + burnt_decay + ridge_decay)
    ran = run_command("{both_surveys} {small} --areas areas")

    write_file("rates", notation.rates_csv + ridge_decay)
    write_file("old-rates", notation.rates_csv + burnt_decay)
    expect ran == comparison_of(reports_alone("{small} --areas areas", "old-rates"), """
      CHANGE IN ORANGUTANS PER KM²
      Habitat  Earlier   Now  Ratio     95% range  Trend    Largest uncertainty
      Peat        1.02  0.94   0.92  0.42 to 2.00  unclear  nest counts on the lines (70%)
      Ridge          -  0.36      -             -  unclear  -
      Burnt       0.73     -      -             -  unclear  -
      Overall        -     -      -             -  unclear  -
      """)
  })
}

test "rates that serve both surveys are checked for the earlier one's habitats too" with scenarios {
  with_resurvey(samples.burnt_and_peat, samples.peat_and_ridge, () => {
    usual = notation.rates_csv.replace(",,250", ",Peat,250") + ridge_decay
    for (rows, message) in [
      ("", "rates: there's no days_to_decay for Burnt"),
      ("days_to_decay,Heath,150,30", "rates, row 6: no line is in the habitat Heath"),
      ("days_to_decay,Burnt,150,", "rates, row 6: se is blank"),
      (
        "days_to_decay,Burnt,9,1\ndays_to_decay,BURNT,9,1",
        "rates, row 7: days_to_decay was already given in row 6",
      ),
    ] {
      write_file("rates", usual + rows)
      expect run_command(both_surveys) == refusal(message)
    }
  })
}

test "a file that serves one survey can't name the other's habitats" with scenarios {
  with_resurvey(samples.burnt_and_peat, samples.peat_and_ridge, () => {
    write_file("areas", "habitat,area_km2\nPeat,400\nRidge,50\nBurnt,9\n")
    expect run_command("{both_surveys} --areas areas")
      == refusal("areas, row 4: no line is in the habitat Burnt")

    write_file("old-rates", notation.rates_csv + ridge_decay)
    expect run_command("{both_surveys} --earlier-rates old-rates")
      == refusal("old-rates, row 5: no line is in the habitat Ridge")

    write_file("rates", notation.rates_csv + burnt_decay)
    expect run_command("{both_surveys} --earlier-rates old-rates")
      == refusal("rates, row 5: no line is in the habitat Burnt")
  })
}

test "a survey with no estimate shows no trend" with scenarios {
  with_resurvey(samples.too_few_nests, samples.peat_now, () => {
    expect run_command("{both_surveys} {small}").stdout
      == comparison_of(reports_alone(), """
        CHANGE IN ORANGUTANS PER KM²
        Habitat  Earlier   Now  Ratio  95% range  Trend    Largest uncertainty
        Peat           -  0.56      -          -  unclear  -
        """).stdout
  })
}

test "Overall weights each survey's densities by today's areas" with scenarios {
  // Every line has these nests, so a line's density is 3.03 divided by its length.
  seen = samples.two_dozen_nests
  with_resurvey("H,hill,1 {seen} P,peat,2 {seen}", "P,Peat,4 {seen} H,Hill,10 {seen}", () => {
    write_file("areas", "habitat,area_km2\nHill,100\nPeat,300\n")
    options = "{small} --areas areas"
    expect run_command("{both_surveys} {options}") == comparison_of(reports_alone(options), """
      CHANGE IN ORANGUTANS PER KM²
      Habitat  Earlier   Now  Ratio  95% range  Trend    Largest uncertainty
      Peat        1.51  0.76   0.50          -  unclear  -
      Hill        3.03  0.30   0.10          -  unclear  -
      Overall     1.89  0.64   0.34          -  unclear  -
      """)
  })
}

test "a fall shows although the two densities' ranges overlap" with scenarios {
  with_resurvey(samples.peat_earlier, samples.peat_now, () => {
    expect run_command("{both_surveys} {small}") == comparison_of(reports_alone(), """
      CHANGE IN ORANGUTANS PER KM²
      Habitat  Earlier   Now  Ratio     95% range  Trend  Largest uncertainty
      Peat        1.45  0.56   0.39  0.22 to 0.69  fell   nest counts on the lines (58%)
      """)
  })
}

test "a rate cancels if it's copied into the earlier file, but not if it has changed"
    with scenarios {
  with_resurvey(samples.peat_earlier, samples.peat_now, () => {
    command = "{both_surveys} {small} --earlier-rates old-rates"
    write_file("old-rates", notation.rates_csv.replace(",,250,35", ",Peat,250.0,35.0"))
    expect run_command(command) == run_command("{both_surveys} {small}")

    write_file("old-rates", notation.rates_csv.replace("250,35", "320,110"))
    expect run_command(command) == comparison_of(reports_alone(small, "old-rates"), """
      CHANGE IN ORANGUTANS PER KM²
      Habitat  Earlier   Now  Ratio     95% range  Trend    Largest uncertainty
      Peat        1.13  0.56   0.50  0.21 to 1.19  unclear  nest decay time (64%)
      """)
  })
}

test "lines match by name, and each survey has its own strip and exclusions" with scenarios {
  with_resurvey(samples.six_lines, samples.three_lines_kept, () => {
    add_rows("old-nests", "x1,P1,3,squirrel\nx2,P7,4,\n")
    options = "--min-sightings 20"
    expect run_command("{both_surveys} {options}") == comparison_of(reports_alone(options), """
      CHANGE IN ORANGUTANS PER KM²
      Habitat  Earlier   Now  Ratio     95% range  Trend    Largest uncertainty
      PEAT        0.80  0.75   0.93  0.21 to 4.08  unclear  nest counts on the lines (89%)
      """)
  })
}

test "Overall follows the habitat that has most of the orangutans" with scenarios {
  with_resurvey(samples.hill_and_peat, samples.peat_and_hill, () => {
    write_file("rates", notation.rates_csv + "days_to_decay,Peat,365,70\n")
    write_file("areas", "habitat,area_km2\nPeat,400\nHill,40\n")
    options = "{small} --areas areas"
    expect run_command("{both_surveys} {options}") == comparison_of(reports_alone(options), """
      CHANGE IN ORANGUTANS PER KM²
      Habitat  Earlier   Now  Ratio     95% range  Trend  Largest uncertainty
      Peat        1.24  0.48   0.38  0.21 to 0.69  fell   nest counts on the lines (64%)
      Hill        0.34  1.12   3.30  1.54 to 7.21  rose   nest counts on the lines (83%)
      Overall     1.16  0.53   0.46  0.27 to 0.78  fell   nest counts on the lines (59%)
      Hill: its curve's source changed, so its range is stretched.
      """)
  })
}

test "a ratio has no range with no nests or one line, and then nor has Overall" with scenarios {
  with_resurvey(samples.before_fire, samples.after_fire, () => {
    write_file("areas", "habitat,area_km2\nPeat,400\nBurnt,100\nRegrown,30\nEmpty,20\nSingle,10\n")
    options = "{small} --areas areas"
    expect run_command("{both_surveys} {options}") == comparison_of(reports_alone(options), """
      CHANGE IN ORANGUTANS PER KM²
      Habitat  Earlier   Now  Ratio     95% range  Trend    Largest uncertainty
      Peat        0.89  0.94   1.05  0.48 to 2.30  unclear  nest counts on the lines (64%)
      Burnt       0.87  0.00   0.00             -  fell     -
      Regrown     0.00  0.10      -             -  unclear  -
      Empty       0.00  0.00      -             -  unclear  -
      Single      1.31  0.15   0.11             -  unclear  -
      Overall     0.82  0.68   0.83             -  unclear  -
      """)
  })
}

test "each survey of a comparison has its own groups" with scenarios {
  with_resurvey(samples.hill_earlier, samples.hill_now, () => {
    expect run_command("{both_surveys} {small}") == success("""
      CHANGE IN ORANGUTANS PER KM²
      Habitat  Earlier   Now  Ratio     95% range  Trend    Largest uncertainty
      Peat        1.21  1.10   0.91  0.47 to 1.77  unclear  nest counts on the lines (53%)
      Swamp       1.23  1.28   1.04  0.46 to 2.36  unclear  nest counts on the lines (49%)
      Hill        0.69  0.20   0.29  0.05 to 1.33  unclear  nest counts on the lines (85%)
      Hill: its curve's source changed, so its range is stretched.

      DENSITY PER KM²
      Habitat  Nests  Orangutans     95% range  Largest uncertainty
      Peat       283        1.10  0.63 to 1.94  nest counts on the lines (37%)
      Swamp      328        1.28  0.66 to 2.50  nest counts on the lines (35%)
      Hill        52        0.20  0.05 to 0.79  nest counts on the lines (78%)

      NOTES
      Hill: it has fewer than 20 nests, so it uses the visibility curve of the group Thick.

      SURVEY
      Nest records: 70 (70 counted, 0 excluded)
      Strip: 25 m on each side of the line
      Habitat  Lines  With no nests     km  Nests
      Peat         4              0  4.000     40
      Swamp        4              0  4.000     26
      Hill         4              1  4.000      4

      VISIBILITY CURVES
      Fitted to    Nests  Curve          AIC  Support  Nests seen
      Peat            40  half-normal   -2.4      43%         71%  chosen
      Peat            40  hazard-rate   -0.3      15%         75%
      Peat            40  cosine        -2.3      41%         68%
      Swamp           26  half-normal  -20.5      55%         40%  chosen
      Swamp           26  hazard-rate  -17.8      14%         46%
      Swamp           26  cosine       -19.4      31%         50%
      Group Thick     30  half-normal  -25.3      60%         39%  chosen
      Group Thick     30  hazard-rate  -22.4      14%         45%
      Group Thick     30  cosine       -23.5      25%         50%

      EXCLUDED NESTS
      None.

      EARLIER SURVEY

      DENSITY PER KM²
      Habitat  Nests  Orangutans     95% range  Largest uncertainty
      Peat       309        1.21  0.71 to 2.06  nest counts on the lines (34%)
      Swamp      314        1.23  0.62 to 2.44  nest counts on the lines (48%)
      Hill       176        0.69  0.35 to 1.35  nest counts on the lines (63%)

      NOTES
      Hill: it has fewer than 20 nests, so it uses the whole survey's visibility curve.

      SURVEY
      Nest records: 89 (89 counted, 0 excluded)
      Strip: 25 m on each side of the line
      Habitat  Lines  With no nests     km  Nests
      Peat         4              0  4.000     42
      Swamp        4              0  4.000     28
      Hill         4              0  4.000     19

      VISIBILITY CURVES
      Fitted to     Nests  Curve          AIC  Support  Nests seen
      Peat             42  half-normal   -3.8      44%         68%  chosen
      Peat             42  hazard-rate   -1.7      15%         72%
      Peat             42  cosine        -3.7      41%         66%
      Swamp            28  half-normal  -16.5      44%         45%  chosen
      Swamp            28  hazard-rate  -14.0      13%         50%
      Swamp            28  cosine       -16.4      43%         50%
      Whole survey     89  half-normal  -31.4      45%         54%  chosen
      Whole survey     89  hazard-rate  -29.0      14%         56%
      Whole survey     89  cosine       -31.2      41%         55%

      EXCLUDED NESTS
      None.

      """)
  })
}

test "eighty metres of empty lines don't turn unclear into fell" with scenarios {
  with_resurvey(samples.long_lines_earlier, samples.long_lines_now, () => {
    expect run_command("{both_surveys} --width 25") == success("""
      CHANGE IN ORANGUTANS PER KM²
      Habitat  Earlier   Now  Ratio     95% range  Trend    Largest uncertainty
      Peat        2.98  1.97   0.66  0.42 to 1.04  unclear  nest counts on the lines (51%)

      DENSITY PER KM²
      Habitat  Nests  Orangutans     95% range  Largest uncertainty
      Peat       505        1.97  1.26 to 3.10  nest decay time (44%)

      SURVEY
      Nest records: 126 (126 counted, 0 excluded)
      Strip: 25 m on each side of the line
      Habitat  Lines  With no nests      km  Nests
      Peat        10              8  10.080    126

      VISIBILITY CURVES
      Fitted to  Nests  Curve          AIC  Support  Nests seen
      Peat         126  half-normal  -60.4      50%         49%  chosen
      Peat         126  hazard-rate  -57.3      10%         54%
      Peat         126  cosine       -60.0      40%         53%

      EXCLUDED NESTS
      None.

      EARLIER SURVEY

      DENSITY PER KM²
      Habitat  Nests  Orangutans     95% range  Largest uncertainty
      Peat       761        2.98  2.04 to 4.34  nest decay time (55%)

      SURVEY
      Nest records: 190 (190 counted, 0 excluded)
      Strip: 25 m on each side of the line
      Habitat  Lines  With no nests      km  Nests
      Peat        10              8  10.080    190

      VISIBILITY CURVES
      Fitted to  Nests  Curve          AIC  Support  Nests seen
      Peat         190  half-normal  -92.0      53%         50%  chosen
      Peat         190  hazard-rate  -88.3       8%         54%
      Peat         190  cosine       -91.4      39%         53%

      EXCLUDED NESTS
      None.

      """)
  })
}

test "one nest fewer, which makes a habitat borrow, isn't a fall" with scenarios {
  set_time_limit(120s)
  earlier = "{samples.open_forest} {samples.hill_of_sixty}"
  with_resurvey(earlier, "{samples.open_forest} {samples.hill_of_fifty_nine}", () => {
    expect run_command("{both_surveys} --width 25") == success("""
      CHANGE IN ORANGUTANS PER KM²
      Habitat  Earlier   Now  Ratio     95% range  Trend    Largest uncertainty
      Open        3.32  3.32   1.00  0.79 to 1.27  unclear  nest counts on the lines (47%)
      Hill        1.57  0.74   0.47  0.30 to 1.55  unclear  nest counts on the lines (71%)
      Hill: its curve's source changed, so its range is stretched.

      DENSITY PER KM²
      Habitat  Nests  Orangutans     95% range  Largest uncertainty
      Open       848        3.32  2.34 to 4.70  nest decay time (61%)
      Hill       190        0.74  0.49 to 1.12  nest decay time (45%)

      NOTES
      Hill: it has fewer than 60 nests, so it uses the whole survey's visibility curve.
      Hill: its nests are nearer to the line than the rest, so its estimate and range may be too low.

      SURVEY
      Nest records: 359 (359 counted, 0 excluded)
      Strip: 25 m on each side of the line
      Habitat  Lines  With no nests      km  Nests
      Open        10              0  10.000    300
      Hill        10              0  10.000     59

      VISIBILITY CURVES
      Fitted to     Nests  Curve          AIC  Support  Nests seen
      Open            300  half-normal  -30.9      50%         71%  chosen
      Open            300  hazard-rate  -28.5      15%         75%
      Open            300  cosine       -30.2      35%         68%
      Whole survey    359  half-normal  -68.7      34%         63%
      Whole survey    359  hazard-rate  -66.5      12%         65%
      Whole survey    359  cosine       -69.6      54%         62%  chosen

      EXCLUDED NESTS
      None.

      EARLIER SURVEY

      DENSITY PER KM²
      Habitat  Nests  Orangutans     95% range  Largest uncertainty
      Open       848        3.32  2.34 to 4.70  nest decay time (61%)
      Hill       402        1.57  1.00 to 2.47  nest decay time (36%)

      SURVEY
      Nest records: 360 (360 counted, 0 excluded)
      Strip: 25 m on each side of the line
      Habitat  Lines  With no nests      km  Nests
      Open        10              0  10.000    300
      Hill        10              0  10.000     60

      VISIBILITY CURVES
      Fitted to  Nests  Curve          AIC  Support  Nests seen
      Open         300  half-normal  -30.9      50%         71%  chosen
      Open         300  hazard-rate  -28.5      15%         75%
      Open         300  cosine       -30.2      35%         68%
      Hill          60  half-normal  -83.0      89%         30%  chosen
      Hill          60  hazard-rate  -78.8      11%         35%
      Hill          60  cosine       -62.9       0%         50%

      EXCLUDED NESTS
      None.

      """)
  })
}

test "each change of source stretches Overall too, and a real fall still shows" with scenarios {
  set_time_limit(120s)
  thick = "{samples.thick_swamp} {samples.unburnt_hill}"
  earlier = "{samples.unburnt_open} {thick} {samples.burnt_earlier}"
  now = "{samples.unburnt_open} {in_group("Thick", thick)} {samples.burnt_now}"
  with_resurvey(earlier, now, () => {
    write_file("areas", "habitat,area_km2\nOpen,100\nSwamp,80\nHill,150\nBurnt,60\n")
    expect run_command("{both_surveys} {small} --areas areas") == success("""
      CHANGE IN ORANGUTANS PER KM²
      Habitat  Earlier   Now  Ratio     95% range  Trend    Largest uncertainty
      Open        3.32  3.32   1.00  0.67 to 1.48  unclear  nest counts on the lines (50%)
      Swamp       1.71  1.71   1.00  0.44 to 2.25  unclear  nest counts on the lines (54%)
      Hill        0.58  1.19   2.04  0.38 to 5.32  unclear  nest counts on the lines (85%)
      Burnt       1.05  0.13   0.13  0.02 to 0.56  fell     nest counts on the lines (91%)
      Overall     1.59  1.68   1.06  0.61 to 1.57  unclear  fit of the visibility curve (54%)
      Hill: its curve's source changed, so its range is stretched.
      Burnt: its curve's source changed, so its range is stretched.

      DENSITY PER KM²
      Habitat  Nests  Orangutans     95% range  Largest uncertainty
      Open       848        3.32  2.22 to 4.95  nest decay time (47%)
      Swamp      437        1.71  0.90 to 3.23  nest counts on the lines (40%)
      Hill       303        1.19  0.60 to 2.36  nest counts on the lines (56%)
      Burnt       34        0.13  0.03 to 0.55  nest counts on the lines (90%)

      POPULATION
      Habitat  Orangutans    95% range  Largest uncertainty
      Open            332   222 to 495  nest decay time (47%)
      Swamp           137    72 to 258  nest counts on the lines (40%)
      Hill            178    89 to 354  nest counts on the lines (56%)
      Burnt             8      2 to 33  nest counts on the lines (90%)
      Total           654  408 to 1053  nest decay time (41%)

      NOTES
      Hill: it has fewer than 20 nests, so it uses the visibility curve of the group Thick.
      Burnt: it has fewer than 20 nests, so it uses the whole survey's visibility curve.

      SURVEY
      Nest records: 168 (168 counted, 0 excluded)
      Strip: 25 m on each side of the line
      Habitat  Lines  With no nests     km  Nests
      Open         4              0  4.000    120
      Swamp        4              0  4.000     26
      Hill         4              0  4.000     18
      Burnt        4              1  4.000      4

      VISIBILITY CURVES
      Fitted to     Nests  Curve          AIC  Support  Nests seen
      Open            120  half-normal  -11.2      45%         71%  chosen
      Open            120  hazard-rate   -9.0      15%         75%
      Open            120  cosine       -10.9      39%         68%
      Swamp            26  half-normal  -35.1      82%         30%  chosen
      Swamp            26  hazard-rate  -32.0      17%         35%
      Swamp            26  cosine       -26.3       1%         50%
      Group Thick      44  half-normal  -61.0      88%         30%  chosen
      Group Thick      44  hazard-rate  -57.0      12%         35%
      Group Thick      44  cosine       -45.9       0%         50%
      Whole survey    168  half-normal  -42.6      36%         59%
      Whole survey    168  hazard-rate  -41.4      19%         59%
      Whole survey    168  cosine       -43.1      45%         59%  chosen

      EXCLUDED NESTS
      None.

      EARLIER SURVEY

      DENSITY PER KM²
      Habitat  Nests  Orangutans     95% range  Largest uncertainty
      Open       848        3.32  2.22 to 4.95  nest decay time (47%)
      Swamp      437        1.71  0.90 to 3.23  nest counts on the lines (40%)
      Hill       149        0.58  0.30 to 1.14  nest counts on the lines (67%)
      Burnt      269        1.05  0.60 to 1.83  nest counts on the lines (35%)

      NOTES
      Hill: it has fewer than 20 nests, so it uses the whole survey's visibility curve.
      Hill: its nests are nearer to the line than the rest, so its estimate and range may be too low.

      SURVEY
      Nest records: 202 (202 counted, 0 excluded)
      Strip: 25 m on each side of the line
      Habitat  Lines  With no nests     km  Nests
      Open         4              0  4.000    120
      Swamp        4              0  4.000     26
      Hill         4              0  4.000     18
      Burnt        4              0  4.000     38

      VISIBILITY CURVES
      Fitted to     Nests  Curve          AIC  Support  Nests seen
      Open            120  half-normal  -11.2      45%         71%  chosen
      Open            120  hazard-rate   -9.0      15%         75%
      Open            120  cosine       -10.9      39%         68%
      Swamp            26  half-normal  -35.1      82%         30%  chosen
      Swamp            26  hazard-rate  -32.0      17%         35%
      Swamp            26  cosine       -26.3       1%         50%
      Burnt            38  half-normal   -2.2      43%         71%  chosen
      Burnt            38  hazard-rate   -0.1      16%         75%
      Burnt            38  cosine        -2.0      41%         68%
      Whole survey    202  half-normal  -45.0      35%         61%
      Whole survey    202  hazard-rate  -43.4      16%         61%
      Whole survey    202  cosine       -45.6      49%         61%  chosen

      EXCLUDED NESTS
      None.

      """)
  })
}

test "spaces that can't be seen don't split a habitat or a group, or hide a column" with scenarios {
  // Here ~ stands for a no-break space.
  lines = """
    line,habitat,length_km,curve_group~
    P1,Peat swamp,1,
    P2,Peat swamp,1,
    P3,Peat~swamp,1,
    P4,Peat  swamp,1,
    S1,Lowland,1,Dry land
    S2,Lowland,1,Dry land
    S3,Lowland,1,Dry land
    S4,Lowland,1,Dry land
    H1,Hill,1,Dry~land
    H2,Hill,1,Dry~land
    H3,Hill,1,Dry~land
    H4,Hill,1,Dry~land
    """
  with_survey("{samples.clear_peat} {samples.swamp} {samples.hill_of_nine}", () => {
    write_file("lines", lines.replace("~", "\u{a0}"))
    expect run_command("lines nests rates {small}") == success("""
      DENSITY PER KM²
      Habitat     Nests  Orangutans     95% range  Largest uncertainty
      Peat swamp    283        1.10  0.63 to 1.94  nest counts on the lines (37%)
      Lowland       328        1.28  0.66 to 2.50  nest counts on the lines (35%)
      Hill          118        0.46  0.16 to 1.32  nest counts on the lines (69%)

      NOTES
      Hill: it has fewer than 20 nests, so it uses the visibility curve of the group Dry land.

      SURVEY
      Nest records: 75 (75 counted, 0 excluded)
      Strip: 25 m on each side of the line
      Habitat     Lines  With no nests     km  Nests
      Peat swamp      4              0  4.000     40
      Lowland         4              0  4.000     26
      Hill            4              1  4.000      9

      VISIBILITY CURVES
      Fitted to       Nests  Curve          AIC  Support  Nests seen
      Peat swamp         40  half-normal   -2.4      43%         71%  chosen
      Peat swamp         40  hazard-rate   -0.3      15%         75%
      Peat swamp         40  cosine        -2.3      41%         68%
      Lowland            26  half-normal  -20.5      55%         40%  chosen
      Lowland            26  hazard-rate  -17.8      14%         46%
      Lowland            26  cosine       -19.4      31%         50%
      Group Dry land     35  half-normal  -30.7      66%         38%  chosen
      Group Dry land     35  hazard-rate  -27.6      14%         44%
      Group Dry land     35  cosine       -28.3      20%         50%

      EXCLUDED NESTS
      None.

      """)
  })
}
