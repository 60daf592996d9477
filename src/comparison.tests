import ./analysis { Inputs, analyze }
import ./libm { Libm }
import ./local_libm { LocalLibm }
import ./nests { Metres }
import ./notation { inputs_of, nth_distance }
import ./samples
import ./special
import ./uncertainty { Margin, Source }

fn spanning(low: F64, high: F64) -> Estimate {
  half = (high - low) / 2.0
  Estimate {
    value: low + half,
    margins: [Margin { source: :nest_counts, below: half, above: half }],
  }
}

fn trend_of(earlier: Estimate?, now: Estimate?) -> Trend {
  Change { name: "Peat", earlier, now }.trend()
}

test "two densities show a trend only if their ranges don't even touch" {
  expect trend_of(spanning(2.0, 3.0), spanning(0.0, 1.999)) == :fell
  expect trend_of(spanning(0.0, 1.999), spanning(2.0, 3.0)) == :rose
  expect trend_of(spanning(2.0, 3.0), spanning(0.0, 2.0)) == :unclear
  expect trend_of(spanning(0.0, 2.0), spanning(2.0, 3.0)) == :unclear
}

test "a density that's missing, or has no range, shows no trend" {
  unknown: Estimate? = each(none, Estimate { value: 0.0, margins: none })
  expect trend_of(spanning(2.0, 3.0), unknown) == :unclear
  expect trend_of(unknown, spanning(2.0, 3.0)) == :unclear
}

test "a ratio's range decides alone, and only if it doesn't touch 1" {
  trends = [(0.5, 0.9999), (0.5, 1.0), (1.0, 2.0), (1.0001, 2.0)].map(((low, high)) => {
    range = Range { low, high, largest_source: :nest_counts, largest_share: 1.0 }
    Change { name: "Peat", earlier: spanning(2.0, 3.0), now: spanning(0.0, 1.0), range }.trend()
  })

  expect trends == [:fell, :unclear, :unclear, :rose]
}

table opposite(trend: Trend) -> Trend {
  :fell    => :rose
  :rose    => :fell
  :unclear => :unclear
}

test "swapping the surveys swaps a trend that's at the very edge of unclear"
    with Libm = LocalLibm {} {
  // In the last two, peat borrows a curve that's narrower or wider than today's, which is its own.
  earlier_surveys: List<Text> = [
    samples.peat_earlier,
    samples.six_lines,
    "{samples.too_few_nests} {samples.hill_of_sixty}",
    "{samples.too_few_nests} H1,Hill,1 24 22 20 18 16 14 12 3",
  ]
  earlier = analyze(inputs_of(each(earlier_surveys)))
  written = each(samples.peat_now, samples.three_lines_kept)

  // This closes in on two neighbouring floats for today's decay time.
  var unclear_days = 50.0, fell_days = 5000.0
  for _ in 0..60 {
    days = (unclear_days + fell_days) / 2.0
    now = analyze(inputs_of(written, notation.rates_csv.replace("250,35", "{days},10")))
    trend = compare(earlier, now, none).by_habitat[0].trend()
    expect compare(now, earlier, none).by_habitat[0].trend() == opposite(trend)
    if trend == :fell { fell_days = days } else { unclear_days = days }
  }

  expect 50.0 < unclear_days and fell_days < 5000.0
}

table Forest | area_km2: F64 {
  peat       | 400.0
  hill       | 90.0
}

table Study | days: F64 | error: F64 {
  usual     | 250.0     | 35.0
  surer     | 250.0     | 10.0
  long      | 2000.0    | 280.0
}

// Two of these are one group, by name.
table Group | cell: Str {
  blank     | ""
  thick     | "Thick"
  capitals  | "THICK"
  open      | "Open"
}

fn Group.key(self) -> Text { @cell.lower_ascii() }

type Km = Int where 1 <= it <= 3
type NestCount = Int where 0 <= it <= 14

data Walk { forest: Forest, km: Km, nest_count: NestCount }

// A line's name is its position, after `first_line`. Each forest has a study of the decay time, and
// perhaps a group. Every nest is inside the strip.
data DrawnSurvey {
  first_line: FirstLine,
  walks: Walks,
  studies: [Study; 2],
  groups: [Group; 2] = [:blank, :blank],
  width: Width = 25,
}

type FirstLine = Int where 0 <= it <= 2
type Width = Int where 25 <= it <= 30
type Walks = List<Walk> where 4 <= it.size <= 9

// Each forest also gets `stubs` lines of one metre, with no nests.
fn DrawnSurvey.analyze(self, stubs: Size = 0) -> Analysis {
  var written = "", rates_csv: Text = notation.rates_csv, count = 0
  for at, walk in @walks {
    written.add(" {@first_line + at},{walk.forest.name},{walk.km},{@groups[Int(walk.forest)].cell}")
    for _ in 0..walk.nest_count {
      count += 1
      written.add(" {nth_distance(count)}")
    }
  }

  for forest in Forest.all.filter(forest => @walks.any(walk => walk.forest == forest)) {
    study = @studies[Int(forest)]
    rates_csv.add("days_to_decay,{forest.name},{study.days},{study.error}\n")
    for stub in 0..stubs { written.add(" {forest.name}{stub},{forest.name},0.001,") }
  }

  analyze(Inputs { ..inputs_of(written, rates_csv), width: Metres(@width) })
}

test "a survey compared with itself is always unclear" (drawn: DrawnSurvey)
    with Libm = LocalLibm {} {
  results = drawn.analyze()
  changes = compare(results, results, results.habitats.map(_ => 7.0))
  expect changes.by_habitat.all(change => change.trend() == :unclear)
  expect changes.overall?.trend() == :unclear
}

test "swapping any two surveys swaps each habitat's trend" (a: DrawnSurvey, b: DrawnSurvey)
    with Libm = LocalLibm {} {
  (first, second) = (a.analyze(), b.analyze())
  expect Map.of(compare(first, second, none).by_habitat, row => (row.name, row.trend()))
    == Map.of(compare(second, first, none).by_habitat, row => (row.name, opposite(row.trend())))
}

table Reach | metres: F64 {
  short     | 3.0
  middling  | 8.0
  long      | 24.0
}

// A habitat with eight equal lines, which both surveys found just the same.
data Unchanged { nests_per_line: NestsPerLine, reach: Reach }
type NestsPerLine = Int where 1 <= it <= 6

fn analyze_unchanged(habitats: [Unchanged; 3], groups: [Group; 3]) -> Analysis {
  var written = "", count = 0
  for at, habitat in habitats {
    for line in 0..8 {
      written.add(" {at}-{line},{at},1,{groups[at].cell}")
      for _ in 0..habitat.nests_per_line {
        count += 1
        written.add(" {habitat.reach.metres * F64(nth_distance(count)) / 22.0}")
      }
    }
  }

  analyze(Inputs { ..inputs_of(written), min_sightings: 33 })
}

test "the same nests show no trend, whichever curves each survey's groups give them" (
  habitats: [Unchanged; 3],
  earlier_groups: [Group; 3],
  groups: [Group; 3],
) with Libm = LocalLibm {} {
  earlier = analyze_unchanged(habitats, earlier_groups)
  changes = compare(earlier, analyze_unchanged(habitats, groups), none)
  for at, change in changes.by_habitat {
    // A group that keeps its name is the same source, even if its habitats have changed.
    if earlier.contests.sources[at] is :group(_)
        and earlier_groups[at].key() == groups[at].key()
        and members(earlier_groups, groups[at]) != members(groups, groups[at]) {
      continue
    }

    expect change.trend() == :unclear
  }
}

fn members(groups: [Group], group: Group) -> List<Bool> {
  groups.map(other => other.key() == group.key())
}

// This is a known limit, which README.md gives, and not a goal.
test "a group that gains a thick habitat can show a false rise" with Libm = LocalLibm {} {
  habitats = [
    Unchanged { nests_per_line: 1, reach: :long },
    Unchanged { nests_per_line: 4, reach: :long },
    Unchanged { nests_per_line: 4, reach: :short },
  ]
  earlier = analyze_unchanged(habitats, [:thick, :thick, :blank])
  change = compare(earlier, analyze_unchanged(habitats, [:thick; 3]), none).by_habitat[1]
  expect change.trend() == :rose and not change.is_stretched
}

// How wide each range in a comparison is: the densities', the ratios' and Overall's.
fn widths_of(earlier: Analysis, now: Analysis) -> List<F64?> {
  changes = compare(earlier, now, now.habitats.map(_ => 7.0))
  ranges = changes.by_habitat.flat_map(row => [row.earlier?.range(), row.now?.range(), row.range])
  (ranges + [changes.overall?.range]).map(any_range => {
    range = try any_range
    if range.low == 0.0 { range.high } else { (range.high / range.low).ln() }
  })
}

test "a few more metres of line change next to nothing in any range" (
  a: DrawnSurvey,
  b: DrawnSurvey,
) with Libm = LocalLibm {} {
  with_stubs = widths_of(a.analyze(stubs: 5), b.analyze(stubs: 8))
  for at, plain in widths_of(a.analyze(), b.analyze()) {
    expect (with_stubs[at] is none) == (plain is none)
    if plain is some(before) and with_stubs[at] is some(after) {
      expect (after / before).is_near(1.0, 0.03)
    }
  }
}

// The rest is a plain reading of the rules for a ratio's range in NOTES.md and README.md.
data Found { drawn: DrawnSurvey, results: Analysis }
data Part { source: Source, variance: F64, degrees: F64 = F64.infinity() }

fn Found.walks(self, forest: Forest) -> List<Walk> {
  @drawn.walks.filter(walk => walk.forest == forest)
}

fn Found.n(self, forest: Forest) -> F64 { F64(@walks(forest).sum(walk => walk.nest_count)) }

fn Found.k(self, forest: Forest) -> F64 {
  lengths = @walks(forest).map(walk => F64(walk.km))
  (math.sum(lengths).powi(2) / math.dot(lengths, lengths)).round()
}

fn Found.position(self, forest: Forest) -> Int {
  @results.habitats.find_where(habitat => habitat.name == forest.name) else panic("it was surveyed")
}

fn Found.is_enough(self, forest: Forest) -> Bool {
  @n(forest) > 0.0 and @k(forest) >= 2.0 and @results.densities[@position(forest)] is not none
}

fn Found.population(self, forests: [Forest]) -> F64 {
  math.sum_of(forests, forest => {
    density = @results.densities[@position(forest)] else panic("it has a density")
    density.orangutans.value * forest.area_km2
  })
}

fn Found.residual(self, forest: Forest, line: Int) -> F64 {
  walk = @drawn.walks.get(line - @drawn.first_line) else return 0.0
  if walk.forest != forest { return 0.0 }

  by_length = F64(walk.km) / F64(@walks(forest).sum(other => other.km))
  (F64(walk.nest_count) / @n(forest) - by_length) * (@k(forest) / (@k(forest) - 1.0)).sqrt()
}

fn Found.curve_parts(self, forests: [Forest]) -> List<Part> {
  var fit_cv = 0.0, choice_cv = 0.0, degrees = F64.infinity()
  for forest in forests {
    contest = @results.contests.for_habitat(@position(forest)) else panic("it has curves")
    best = contest.winner() else panic("it has a curve")
    share = @population([forest]) / @population(forests)
    fit_cv += share * best.fit.cv
    choice_cv += share * contest.disagreement_with(best.fit)
    degrees = min(degrees, F64(best.fit.degrees_of_freedom))
  }

  [
    Part { source: :curve_fit, variance: fit_cv.powi(2), degrees },
    Part { source: :curve_choice, variance: choice_cv.powi(2) },
  ]
}

fn Found.share_using(self, study: Study, forests: [Forest]) -> F64 {
  @population(forests.filter(forest => @drawn.studies[Int(forest)] == study)) / @population(forests)
}

fn Found.group(self, forest: Forest) -> Text { @drawn.groups[Int(forest)].key() }

fn Found.source(self, forest: Forest) -> Text {
  if @n(forest) >= 20.0 { return "itself" }
  members = Forest.all.filter(other => @group(other) == @group(forest))
  can_lend = @group(forest) != "" and math.sum_of(members, member => @n(member)) >= 20.0
  if can_lend { "group {@group(forest)}" } else { "the whole survey" }
}

fn Found.width_times_share_seen(self, forest: Forest) -> F64 {
  best = @results.contests.for_habitat(@position(forest))?.winner() else panic("it has a curve")
  F64(@drawn.width) * best.fit.share_seen
}

fn plain_range(earlier: Found, now: Found, forests: [Forest]) -> Range? {
  var range = try unstretched_range(earlier, now, forests)
  for forest in forests.filter(forest => earlier.source(forest) != now.source(forest)) {
    q = now.width_times_share_seen(forest) / earlier.width_times_share_seen(forest)
    w = now.population([forest]) / now.population(forests)
    v = earlier.population([forest]) / earlier.population(forests)
    if q < 1.0 { range.low *= q.pow((w + v) / 2.0) } else { range.high *= q.pow((w + v) / 2.0) }
  }

  range
}

fn unstretched_range(earlier: Found, now: Found, forests: [Forest]) -> Range? {
  if not forests.all(forest => earlier.is_enough(forest) and now.is_enough(forest)) { return none }

  var parts = earlier.curve_parts(forests) + now.curve_parts(forests)
  for forest in forests {
    w = now.population([forest]) / now.population(forests)
    v = earlier.population([forest]) / earlier.population(forests)
    var sum = 0.0
    for line in 0..12 {
      sum += (w * now.residual(forest, line) - v * earlier.residual(forest, line)).powi(2)
    }

    variance = max(sum, w * w / now.n(forest) + v * v / earlier.n(forest))
    degrees = min(now.k(forest), earlier.k(forest)) - 1.0
    parts.push(Part { source: :nest_counts, variance, degrees })
  }

  for study in Study.all {
    difference = now.share_using(study, forests) - earlier.share_using(study, forests)
    parts.push(Part {
      source: :decay_time,
      variance: (study.error / study.days * difference).powi(2),
    })
  }

  total = math.sum_of(parts, part => part.variance)
  t = special.student_95(
    total.powi(2) / math.sum_of(parts, part => part.variance.powi(2) / part.degrees)
  )
  spread = (t * (1.0 + total).ln().sqrt()).exp()
  ratio = now.population(forests) / earlier.population(forests)
  shares = Source.all.map(source => {
    (
      source,
      math.sum_of(parts.filter(part => part.source == source), part => part.variance) / total,
    )
  })

  (largest_source, largest_share) = shares.max_by(share => share.1) else panic("there are sources")
  Range { low: ratio / spread, high: ratio * spread, largest_source, largest_share }
}

fn expect_same(found: Range?, plain: Range?) {
  expect found?.largest_source == plain?.largest_source
  if found is some(a) and plain is some(b) {
    for ratio in [a.low / b.low, a.high / b.high, a.largest_share / b.largest_share] {
      expect ratio.is_near(1.0, 1e-8)
    }
  }
}

fn expect_plain_ranges(a: DrawnSurvey, b: DrawnSurvey) -> Comparison {
  earlier = Found { drawn: a, results: a.analyze() }
  now = Found { drawn: b, results: b.analyze() }
  forests = Set.of((b.walks + a.walks).map(walk => walk.forest)).keys()
  areas = forests[..now.results.habitats.size].map(forest => forest.area_km2)
  changes = compare(earlier.results, now.results, areas)

  expect changes.by_habitat.map(row => row.name) == forests.map(forest => Text(forest.name))
  for at, forest in forests {
    row = changes.by_habitat[at]
    expect_same(row.range, plain_range(earlier, now, [forest]))
    expect row.is_stretched
      == (row.range is not none and earlier.source(forest) != now.source(forest))
  }

  expect_same(changes.overall?.range, plain_range(earlier, now, forests))
  changes
}

test "any ratio's range is what a plain reading of the rules gives" (a: DrawnSurvey, b: DrawnSurvey)
    with Libm = LocalLibm {} {
  _ = expect_plain_ranges(a, b)
}

// Six lines, of which the first `in_peat` are in peat.
fn walks_with(in_peat: Int, counts: [NestCount; 6]) -> Walks {
  List.filled_by(6, at => {
    Walk {
      forest: if at < in_peat { :peat } else { :hill },
      km: 1 + at % 3,
      nest_count: counts[at],
    }
  })
}

test "Overall's range follows the rules when lines and studies move between habitats"
    with Libm = LocalLibm {} {
  earlier = DrawnSurvey {
    first_line: 0,
    walks: walks_with(4, [9, 0, 14, 6, 2, 3]),
    studies: [:usual, each(Study.all)],
  }

  now = DrawnSurvey {
    first_line: 1,
    walks: walks_with(2, [1, 7, 12, 3, 8, 0]),
    studies: [each(Study.all), each(Study.all)],
  }

  expect expect_plain_ranges(earlier, now).overall?.range is not none
}

test "a group is the same source however it's spelled, and another group isn't"
    with Libm = LocalLibm {} {
  earlier = DrawnSurvey {
    first_line: 0,
    walks: walks_with(3, [9, 0, 8, 6, 2, 3]),
    studies: [:usual, :usual],
    groups: [:thick, :thick],
  }

  group = each(Group.all)
  changes =
    expect_plain_ranges(earlier, DrawnSurvey { ..earlier, groups: [group, group], width: 30 })
  expect changes.by_habitat.all(row => row.is_stretched == (group is :blank | :open))
}
