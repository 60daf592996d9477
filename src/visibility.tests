import ./ideal
import ./local_libm { LocalLibm }
import ./nests

// Distances on a strip of 30 m.
fn ideal_metres(count: Size, visibility: fn(F64) -> F64) -> List<Metres> {
  ideal.distances(count, visibility).map(x => nests.to_metres(30.0 * x))
}

fn habitat_with(nest_count: Size) -> Habitat {
  distances = ideal_metres(nest_count, ideal.half_normal)
  Habitat { name: "Forest", surveyed: 1, lines: [], distances }
}

// For each habitat, how many nests its curve comes from.
fn nests_behind_curves(nest_counts: [Size]) -> List<Size?> {
  contests = Contests.hold(nest_counts.map(habitat_with), 0, 30, 60)
  List.filled_by(nest_counts.size, at => contests.for_habitat(at)?.nest_count)
}

test "a habitat that's one sighting short borrows the whole survey's curve" {
  expect nests_behind_curves([60, 59, 0]) == [60, 119, 119]
  expect nests_behind_curves([30, 30]) == [60, 60]
}

test "a survey that's too small has no curve to lend" {
  expect nests_behind_curves([59]) == [none]
  expect nests_behind_curves([30, 29, 0]) == [none, none, none]
}

test "the whole survey has no curves if every habitat has enough" {
  expect Contests.hold([habitat_with(60), habitat_with(61)], 0, 30, 60).whole_survey is none
}

// Each habitat has a count of nests, and may be in one of two groups.
fn contests_with_groups(habitats: [(Size, Size?)]) -> Contests {
  Contests.hold(
    habitats.map(((count, group)) => Habitat { ..habitat_with(count), group }),
    2,
    30,
    60,
  )
}

test "a group lends its curve only if it has enough nests between its habitats"
    with Libm = LocalLibm {} {
  contests = contests_with_groups([(59, 0), (1, 0), (58, 1), (1, 1), (5, none)])
  expect contests.sources == [:group(0), :group(0), :whole_survey, :whole_survey, :whole_survey]
  expect List.filled_by(5, at => contests.for_habitat(at)?.nest_count) == [60, 60, 124, 124, 124]
}

test "a habitat doesn't get its own curve by being alone in a group" with Libm = LocalLibm {} {
  expect contests_with_groups([(59, 0), (70, none)]).for_habitat(0)?.nest_count == 129
  expect contests_with_groups([(59, 0), (0, 0)]).for_habitat(0) is none
}

test "no curve is fitted to a group or a survey that nobody borrows from" with Libm = LocalLibm {} {
  contests = contests_with_groups([(60, 0), (61, 1), (0, 1)])
  expect contests.by_group.map(contest => contest?.nest_count) == [none, 61]
  expect contests.whole_survey is none
}

test "the curve that the nests came from wins" {
  expect compete(ideal_metres(400, ideal.half_normal), 30).winner()?.family == :half_normal
  expect compete(ideal_metres(400, ideal.hazard_rate), 30).winner()?.family == :hazard_rate
}

test "the curves' support adds up to 1" {
  contest = compete(ideal_metres(80, ideal.half_normal), 30)
  expect math.sum(contest.entries.map(entry => contest.support_for(entry))).is_near(1.0, 1e-12)
}

test "nests that are all on the line leave no winner" {
  habitat = Habitat { ..habitat_with(0), distances: List.filled(60, Metres(0)) }
  [some(contest)] = Contests.hold([habitat], 0, 0, 60).own else panic("there's no contest")
  expect contest.nest_count == 60 and contest.entries.is_empty()
}
