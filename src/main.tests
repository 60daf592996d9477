// Runs the real main on a simulated machine. The options and rounding are tested here, and each
// other subject has a file in command/, which uses these helpers.
import server/scenarios { CommandResult, read_file, run_command, write_file }
import ./notation
import ./samples

// Plays a scene on a machine that has this survey in the files lines, nests and rates.
pub fn with_survey(written: Str, scene: fn()) {
  lines = notation.lines_csv(written)
  records = notation.nests_csv(written)
  scenarios.run(
    main,
    autostart: false,
    files: [("lines", lines), ("nests", records), ("rates", notation.rates_csv)],
    scene,
  )
}

// The earlier survey is in old-lines and old-nests.
pub fn with_resurvey(earlier: Str, now: Str, scene: fn()) {
  with_survey(now, () => {
    write_file("old-lines", notation.lines_csv(earlier))
    write_file("old-nests", notation.nests_csv(earlier))
    scene()
  })
}

pub fn edit_file(name: Str, edited: fn(Str) -> Text) {
  write_file(name, edited(read_file(name) else panic("there's no such file")))
}

pub fn add_rows(name: Str, rows: Str) { edit_file(name, text => "{text}{rows}") }

// The options that give a curve to a survey of a few dozen nests.
pub const small = "--min-sightings 20 --width 25"
pub const both_surveys = "lines nests rates --earlier-lines old-lines --earlier-nests old-nests"

pub fn success(stdout: Str) -> CommandResult { CommandResult { exit_code: 0, stdout } }

pub fn refusal(message: Str) -> CommandResult {
  CommandResult { exit_code: 2, stderr: "nest-density: {message}\n" }
}

const saved_reports = embed "command/reports/"

// A test first expects the lines that it's about, and then holds the rest to a saved report.
pub fn saved_report(name: Str) -> Text {
  saved =
    saved_reports.first_where(file => file.0 == "{name}.txt") else panic("there's no such report")
  saved.1.utf8_lossy()
}

// A comparison has most headings twice, and this takes the first.
fn lines_under(heading: Str, ran: CommandResult) -> List<Text> {
  printed = "\n{ran.stdout}"
  (_, some(rest)) = printed.cut_text("\n{heading}\n") else return []
  rest.cut_text("\n\n").0.lines().map(line => Text(line))
}

pub fn notes_in(ran: CommandResult) -> List<Text> { lines_under("NOTES", ran) }

// The rows of a table, with one space between their cells.
pub fn rows_in(ran: CommandResult, heading: Str) -> List<Text> {
  lines_under(heading, ran).map(line => line.words().list().join(" "))
}

// Runs each survey alone, and joins their reports as a comparison should.
pub fn reports_alone(options: Str = small, earlier_rates: Str = "rates") -> Text {
  now = run_command("lines nests rates {options}")
  earlier =
    run_command("old-lines old-nests {earlier_rates} {options.trim_suffix(" --areas areas")}")
  "{now.stdout}\nEARLIER SURVEY\n\n{earlier.stdout}"
}

pub fn comparison_of(reports: Str, changes: Str) -> CommandResult {
  success("{changes}\n\n{reports}")
}

test "an impossible width is refused" with scenarios {
  with_survey(samples.peat_and_bare_hill(), () => {
    for width in ["0", "-5", "nan", "1e99"] {
      expect run_command("lines nests rates --width {width}").exit_code == 2
    }
  })
}

test "a small survey has no estimate unless the minimum is lowered, which only goes so far"
    with scenarios {
  with_survey(samples.peat_and_bare_hill(59), () => {
    expect run_command("lines nests rates").exit_code == 1
    expect run_command("lines nests rates --min-sightings 19").exit_code == 2

    lowered = run_command("lines nests rates --min-sightings 40")
    expect lowered.exit_code == 0
    expect lowered.stdout.contains(
      "Hill: it has fewer than 40 nests, so it uses the whole survey's"
    )
  })
}

test "one nest in a long walk isn't shown as none" with scenarios {
  with_survey("{samples.peat_and_bare_hill(70)} K1,Karst,100 3", () => {
    printed = run_command("lines nests rates").stdout
    row = printed.lines().first_where(line => line.starts_with("Karst"))
      else panic("there's no row")
    expect row.words().get(1) == "0.2"
  })
}
