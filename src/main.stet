// The command: reads the survey's files, and prints the report.
import cli
import io
import system
import ./analysis { Inputs, analyze }
import ./areas
import ./comparison { compare }
import ./fitting
import ./nests
import ./rates
import ./report
import ./sheet { Mistake }
import ./survey { Survey }
import ./visibility { MinSightings }

// No curve is fitted except where the rules about it are proved.
claim never uses fitting.fit except [analyze]

// Estimates orangutan density from the nests seen along survey lines.
data Options {
  lines: cli.File,  // CSV with the columns line, habitat, length_km and, optionally, curve_group
  nests: cli.File,  // CSV with the columns nest, line, distance_m, exclude
  rates: cli.File,  // CSV with the columns rate, habitat, estimate, se
  areas: cli.File?,  // CSV with the columns habitat, area_km2, to estimate the population
  width: Width?,  // exclude nests farther than this from the line (default: the farthest 5%)
  min_sightings: MinSightings = 60,  // the fewest nests that a curve may be fitted to
  earlier_lines: cli.File?,  // the lines of an earlier survey, to compare this one with
  earlier_nests: cli.File?,  // the nests of that survey
  earlier_rates: cli.File?,  // the rates of that survey (default: RATES serves both)
}
  where earlier_lines is not none or (earlier_nests is none and earlier_rates is none),
    "an earlier survey needs --earlier-lines",
    earlier_nests is not none or earlier_lines is none, "an earlier survey needs --earlier-nests"

type Width = F64 where 0.001 <= it <= nests.farthest_metres, "must be from 0.001 to 20000000"

Options is cli.Cli {
  lines as "LINES",
  nests as "NESTS",
  rates as "RATES",
  areas as "--areas AREAS",
  width as "--width METRES",
  earlier_lines as "--earlier-lines FILE",
  earlier_nests as "--earlier-nests FILE",
  earlier_rates as "--earlier-rates FILE"
}

// Each case holds the message for the user.
type Failure = no_estimate(Text) | bad_input(Text) | output_lost(Text)

fn read_text(file: cli.File) -> Text {
  io.read_text(file.path()) catch e { fail Failure.bad_input("{e.unquoted()}") }
}

fn mistake_in(file: cli.File, mistake: Mistake) -> Failure {
  place = if mistake.row is some(row) { "{file.text()}, row {row}" } else { "{file.text()}" }
  :bad_input("{place}: {mistake.message}")
}

fn load<T: Owned>(file: cli.File, parse: fn(Str) -> T fails Mistake) -> T {
  text = read_text(file)
  parse(text) catch mistake { fail mistake_in(file, mistake) }
}

// Returns today's inputs, and any earlier survey's.
fn read_inputs(options: Options) -> (Inputs, Inputs?) {
  claim if succeeds and result is (today, some(then)) {
    then.width == today.width
      and then.min_sightings == today.min_sightings
      and then.areas_km2 is none
  }

  survey = load(options.lines, text => Survey.parse(text))
  records = load(options.nests, text => nests.parse(text, survey))
  any_earlier = options.earlier_lines.map(file => load(file, text => Survey.parse(text)))

  // Both surveys may need this file, and a pipe can only be read once.
  usual_rates = read_text(options.rates)
  sharer: Survey? = if options.earlier_rates is none { any_earlier } else { none }
  now = Inputs {
    survey,
    nests: records,
    rates: rates.parse(usual_rates, survey, sharer) catch e { fail mistake_in(options.rates, e) },
    areas_km2: options.areas.map(file => load(file, text => areas.parse(text, survey))),
    width: options.width.map(given => nests.to_metres(given)),
    min_sightings: options.min_sightings,
  }

  earlier_survey = any_earlier else return (now, none)
  earlier_nests = options.earlier_nests else panic("the earlier lines come with nests")
  earlier = Inputs {
    survey: earlier_survey,
    nests: load(earlier_nests, text => nests.parse(text, earlier_survey)),
    rates: if options.earlier_rates is some(file) {
      load(file, text => rates.parse(text, earlier_survey))
    } else {
      rates.parse(usual_rates, earlier_survey, survey) catch e { fail mistake_in(options.rates, e) }
    },
    width: now.width,
    min_sightings: now.min_sightings,
  }

  (now, earlier)
}

fn run(options: Options) {
  // Each report is of one analysis, with the minimum that was asked for.
  claim before analyze(inputs) { inputs.min_sightings == options.min_sightings }
  claim before report.write(inputs, results) {
    any analyze(given) returned found { identical(given, inputs) and identical(found, results) }
  }

  // The two surveys are compared the right way round.
  claim before compare(earlier, now, _) {
    any read_inputs(_) returned (today, some(then)) {
      (any analyze(given) returned found { identical(given, then) and identical(found, earlier) })
        and any analyze(given) returned found { identical(given, today) and identical(found, now) }
    }
  }

  (inputs, earlier_inputs) = read_inputs(options)
  results = analyze(inputs)
  var text = report.write(inputs, results), is_complete = results.has_every_density()
  if earlier_inputs is some(earlier) {
    earlier_results = analyze(earlier)
    changes = compare(earlier_results, results, inputs.areas_km2)
    text = report.write_comparison(changes, report.write(earlier, earlier_results), text)
    is_complete = is_complete and earlier_results.has_every_density()
  }

  io.write_stdout(text) catch e { fail Failure.output_lost("the report is incomplete: {e}") }

  if not is_complete {
    fail Failure.no_estimate("not every habitat could be estimated: see the report's notes")
  }
}

fn report_error(exit_code: u8, message: Str) -> u8 {
  io.report(exit_code, "nest-density: {system.unquoted_line(message)}")
}

fn main() -> u8 {
  options = cli.read<Options>("nest-density") catch e { return cli.report(e) }
  run(options) catch failure {
    return match failure {
      :no_estimate(message) => report_error(1, message)
      :bad_input(message) => report_error(2, message)
      :output_lost(message) => report_error(3, message)
    }
  }

  0
}
