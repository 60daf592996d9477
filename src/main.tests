// Runs the real main on a simulated machine. These helpers serve the tests in command/ too, which
// has a file for each subject.
import server/scenarios { CommandResult, read_file, run_command, write_file }
import ./notation
import ./samples

// Plays a scene on a machine that has this survey in the files lines, nests and rates.
pub fn with_survey(written: Str, scene: fn()) {
  lines = notation.lines_csv(written)
  records = notation.nests_csv(written)
  scenarios.run(
    main,
    autostart: false,
    files: [("lines", lines), ("nests", records), ("rates", notation.rates_csv)],
    scene,
  )
}

// The earlier survey is in old-lines and old-nests.
pub fn with_resurvey(earlier: Str, now: Str, scene: fn()) {
  with_survey(now, () => {
    write_file("old-lines", notation.lines_csv(earlier))
    write_file("old-nests", notation.nests_csv(earlier))
    scene()
  })
}

pub fn edit_file(name: Str, edited: fn(Str) -> Text) {
  write_file(name, edited(read_file(name) else panic("there's no such file")))
}

pub fn add_rows(name: Str, rows: Str) { edit_file(name, text => "{text}{rows}") }

pub const small = "--min-sightings 20 --width 25"
pub const both_surveys = "lines nests rates --earlier-lines old-lines --earlier-nests old-nests"

pub fn success(stdout: Str) -> CommandResult { CommandResult { exit_code: 0, stdout } }

pub fn refusal(message: Str) -> CommandResult {
  CommandResult { exit_code: 2, stderr: "nest-density: {message}\n" }
}

const saved_reports = embed "command/reports/"

// A test first expects the lines that it's about, and then holds the rest to a saved report.
pub fn saved_report(name: Str) -> Text {
  saved =
    saved_reports.first_where(file => file.0 == "{name}.txt") else panic("there's no such report")
  saved.1.utf8_lossy()
}

// A comparison has most headings twice, and this takes the first.
fn lines_under(heading: Str, ran: CommandResult) -> List<Text> {
  printed = "\n{ran.stdout}"
  (_, some(rest)) = printed.cut_text("\n{heading}\n") else return []
  rest.cut_text("\n\n").0.lines().map(line => Text(line))
}

pub fn notes_in(ran: CommandResult) -> List<Text> { lines_under("NOTES", ran) }

// The rows of a table, with one space between their cells.
pub fn rows_in(ran: CommandResult, heading: Str) -> List<Text> {
  lines_under(heading, ran).map(line => line.words().list().join(" "))
}

// Runs each survey alone, and joins their reports as a comparison should.
pub fn reports_alone(options: Str = small, earlier_rates: Str = "rates") -> Text {
  now = run_command("lines nests rates {options}")
  earlier =
    run_command("old-lines old-nests {earlier_rates} {options.trim_suffix(" --areas areas")}")
  "{now.stdout}\nEARLIER SURVEY\n\n{earlier.stdout}"
}

pub fn comparison_of(reports: Str, changes: Str) -> CommandResult {
  success("{changes}\n\n{reports}")
}

test "a mistake is reported with its file and row" with scenarios {
  with_survey(samples.peat_and_bare_hill(), () => {
    expect run_command("absent nests rates") == refusal("absent: no such file or folder")
    add_rows("lines", "P1,Peat,1\n")
    expect run_command("lines nests rates") == refusal("lines, row 6: line P1 is listed twice")
  })
}

test "ditto marks don't make the nests between them vanish" with scenarios {
  with_survey(samples.peat_and_bare_hill(), () => {
    add_rows("nests", "a,P1,3,bear\nb,P1,4,\"\nc,P1,5,\nd,P1,6,bear\ne,P1,7,\"\n")
    advice = "remove the quote, or the cell's line breaks"
    expect run_command("lines nests rates")
      == refusal("nests, row 3: a quote joins what look like several rows into one: {advice}")
  })
}

test "an impossible width is refused" with scenarios {
  with_survey(samples.peat_and_bare_hill(), () => {
    for width in ["0", "-5", "nan", "1e99"] {
      expect run_command("lines nests rates --width {width}").exit_code == 2
    }
  })
}

test "a small survey has no estimate unless the minimum is lowered, which only goes so far"
    with scenarios {
  with_survey(samples.peat_and_bare_hill(59), () => {
    expect run_command("lines nests rates").exit_code == 1
    expect run_command("lines nests rates --min-sightings 19").exit_code == 2

    lowered = run_command("lines nests rates --min-sightings 40")
    expect lowered.exit_code == 0
    expect lowered.stdout.contains(
      "Hill: it has fewer than 40 nests, so it uses the whole survey's"
    )
  })
}

test "one nest in a long walk isn't shown as none" with scenarios {
  with_survey("{samples.peat_and_bare_hill(70)} K1,Karst,100 3", () => {
    printed = run_command("lines nests rates").stdout
    row = printed.lines().first_where(line => line.starts_with("Karst"))
      else panic("there's no row")
    expect row.words().get(1) == "0.2"
  })
}

test "spaces that can't be seen don't split a habitat or a group, or hide a column" with scenarios {
  // Here ~ stands for a no-break space.
  lines = """
    line,habitat,length_km,curve_group~
    P1,Peat swamp,1,
    P2,Peat swamp,1,
    P3,Peat~swamp,1,
    P4,Peat  swamp,1,
    S1,Lowland,1,Dry land
    S2,Lowland,1,Dry land
    S3,Lowland,1,Dry land
    S4,Lowland,1,Dry land
    H1,Hill,1,Dry~land
    H2,Hill,1,Dry~land
    H3,Hill,1,Dry~land
    H4,Hill,1,Dry~land
    """
  with_survey("{samples.clear_peat} {samples.swamp} {samples.hill_of_nine}", () => {
    write_file("lines", lines.replace("~", "\u{a0}"))
    expect run_command("lines nests rates {small}") == success("""
      DENSITY PER KM²
      Habitat     Nests  Orangutans     95% range  Largest uncertainty
      Peat swamp    283        1.10  0.63 to 1.94  nest counts on the lines (37%)
      Lowland       328        1.28  0.66 to 2.50  nest counts on the lines (35%)
      Hill          118        0.46  0.16 to 1.32  nest counts on the lines (69%)

      NOTES
      Hill: it has fewer than 20 nests, so it uses the visibility curve of the group Dry land.

      SURVEY
      Nest records: 75 (75 counted, 0 excluded)
      Strip: 25 m on each side of the line
      Habitat     Lines  With no nests     km  Nests
      Peat swamp      4              0  4.000     40
      Lowland         4              0  4.000     26
      Hill            4              1  4.000      9

      VISIBILITY CURVES
      Fitted to       Nests  Curve          AIC  Support  Nests seen
      Peat swamp         40  half-normal   -2.4      43%         71%  chosen
      Peat swamp         40  hazard-rate   -0.3      15%         75%
      Peat swamp         40  cosine        -2.3      41%         68%
      Lowland            26  half-normal  -20.5      55%         40%  chosen
      Lowland            26  hazard-rate  -17.8      14%         46%
      Lowland            26  cosine       -19.4      31%         50%
      Group Dry land     35  half-normal  -30.7      66%         38%  chosen
      Group Dry land     35  hazard-rate  -27.6      14%         44%
      Group Dry land     35  cosine       -28.3      20%         50%

      EXCLUDED NESTS
      None.

      """)
  })
}
