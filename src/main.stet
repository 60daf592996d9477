// The command: reads the survey's files, and prints the report.
import cli
import io
import system
import ./analysis { Inputs, analyze }
import ./areas
import ./fitting
import ./nests
import ./rates
import ./report
import ./sheet { Mistake }
import ./survey { Survey }
import ./visibility { MinSightings }

// No curve is fitted except where the rules about it are proved.
claim never uses fitting.fit except [analyze]

// Estimates orangutan density from the nests seen along survey lines.
data Options {
  lines: cli.File,  // CSV with the columns line, habitat, length_km
  nests: cli.File,  // CSV with the columns nest, line, distance_m, exclude
  rates: cli.File,  // CSV with the columns rate, habitat, estimate, se
  areas: cli.File?,  // CSV with the columns habitat, area_km2, to estimate the population
  width: Width?,  // exclude nests farther than this from the line (default: the farthest 5%)
  min_sightings: MinSightings = 60,  // the fewest nests that a curve may be fitted to
}

type Width = F64 where 0.001 <= it <= nests.farthest_metres, "must be from 0.001 to 20000000"

Options is cli.Cli {
  lines as "LINES",
  nests as "NESTS",
  rates as "RATES",
  areas as "--areas AREAS",
  width as "--width METRES"
}

// Each case holds the message for the user.
type Failure = no_estimate(Text) | bad_input(Text) | output_lost(Text)

fn load<T: Owned>(file: cli.File, parse: fn(Str) -> T fails Mistake) -> T {
  text = io.read_text(file.path()) catch e { fail Failure.bad_input("{e.unquoted()}") }
  parse(text) catch mistake {
    place = if mistake.row is some(row) { "{file.text()}, row {row}" } else { "{file.text()}" }
    fail Failure.bad_input("{place}: {mistake.message}")
  }
}

fn read_inputs(options: Options) -> Inputs {
  survey = load(options.lines, text => Survey.parse(text))
  Inputs {
    survey,
    nests: load(options.nests, text => nests.parse(text, survey)),
    rates: load(options.rates, text => rates.parse(text, survey)),
    areas_km2: options.areas.map(file => load(file, text => areas.parse(text, survey))),
    width: options.width.map(given => nests.to_metres(given)),
    min_sightings: options.min_sightings,
  }
}

fn run(options: Options) {
  // The report is of one analysis, with the minimum that was asked for.
  claim before analyze(inputs) { inputs.min_sightings == options.min_sightings }
  claim before report.write(inputs, results) {
    any analyze(given) returned found { identical(given, inputs) and identical(found, results) }
  }

  inputs = read_inputs(options)
  results = analyze(inputs)
  io.write_stdout(report.write(inputs, results)) catch e {
    fail Failure.output_lost("the report is incomplete: {e}")
  }

  if results.densities.any(density => density is none) {
    fail Failure.no_estimate("not every habitat could be estimated: see the report's notes")
  }
}

fn report_error(exit_code: u8, message: Str) -> u8 {
  io.report(exit_code, "nest-density: {system.unquoted_line(message)}")
}

fn main() -> u8 {
  options = cli.read<Options>("nest-density") catch e { return cli.report(e) }
  run(options) catch failure {
    return match failure {
      :no_estimate(message) => report_error(1, message)
      :bad_input(message) => report_error(2, message)
      :output_lost(message) => report_error(3, message)
    }
  }

  0
}
