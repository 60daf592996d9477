// What was walked and seen in each habitat.
part proofs/habitats

import ./nests { Metres, Sighting }
import ./sheet { NameKey }
import ./survey { Km, Line, Survey }

pub data WalkedLine { key: NameKey, length: Km, nest_count: Int }

pub data Habitat {
  name: Text,
  group: Size? = none,  // A position in the survey's `groups`.
  surveyed: Km,
  lines: List<WalkedLine>,
  distances: List<Metres>,  // One for each nest that's counted.
}

pub fn Habitat.nest_count(self) -> Size { @distances.size }

// How many lines a range counts, since a short one says little about how much a forest varies. It's
// (their total length)² / (the sum of their squared lengths), to the nearest whole number, halves
// up. It works in millimetres, so that rounding can't tip a half.
pub fn Habitat.effective_lines(self) -> Int {
  spec squares = squared_lengths(self)
  claim if squares > 0 {
    (2 * result - 1) * squares <= 2 * @surveyed.units * @surveyed.units < (2 * result + 1) * squares
  }

  claim (result < 2) == counts_as_one_line(self)

  // Equal lines all count.
  spec length = @lines.first()?.length.units else 0
  spec are_equal = @lines.all(line => line.length.units == length)
  claim if are_equal and @surveyed.units == @lines.size * length { result == @lines.size } by {
    sum_bounds(
      @lines,
      line => line.length.units * line.length.units,
      length * length,
      length * length,
    )
  }

  total = i128(@surveyed.units)
  sum_of_squares = @lines.sum(line => i128(line.length.units) * line.length.units)
  Int((2 * total * total + sum_of_squares) / (2 * sum_of_squares))
}

spec fn squared_lengths(habitat: Habitat) -> Int {
  habitat.lines.sum(line => line.length.units * line.length.units)
}

// Whether a habitat's lines are worth less than one and a half.
pub spec fn counts_as_one_line(habitat: Habitat) -> Bool {
  claim every line in habitat.lines {
    if 0 < 9 * habitat.surveyed.units <= 10 * line.length.units { result }
  }

  2 * habitat.surveyed.units * habitat.surveyed.units < 3 * squared_lengths(habitat)
}

// The distances of the nests that are counted in all of a group's habitats.
pub fn group_distances(habitats: [Habitat], group: Size) -> List<Metres> {
  claim result == distances_in_group(habitats, group)

  habitats.filter(habitat => habitat.group == group).flat_map(habitat => habitat.distances)
}

// Whether a habitat has just its own lines, each with its own name, length and count, even if
// that's 0, and its distance surveyed is their sum.
pub spec fn has_own_lines(
  habitat: Habitat,
  position: Int,
  lines: [Line],
  sightings: [Sighting],
) -> Bool {
  own = range_list(0, lines.size).filter(at => lines[at].habitat == position)
  habitat.surveyed == lines.filter(line => line.habitat == position).sum(line => line.length)
    and habitat.lines.map(line => line.key) == own.map(at => lines[at].key)
    and habitat.lines.map(line => line.length) == own.map(at => lines[at].length)
    and habitat.lines.map(line => line.nest_count)
      == own.map(at => sightings.count(seen => seen.line == at))
}

// Whether a habitat has the distance of each nest on its lines, once, and no others.
pub spec fn has_own_nests(
  habitat: Habitat,
  position: Int,
  lines: [Line],
  sightings: [Sighting],
) -> Bool {
  every distance: Metres {
    habitat.distances.count_of(distance) == count_in(position, distance, lines, sightings)
  }
}

// Whether `distances` has the distance of each nest, once, and no others.
pub spec fn has_every_nest(distances: [Metres], sightings: [Sighting]) -> Bool {
  every distance: Metres {
    distances.count_of(distance) == sightings.count(seen => seen.distance == distance)
  }
}

pub spec fn all_distances(habitats: [Habitat]) -> [Metres] {
  habitats.flat_map(habitat => habitat.distances)
}

pub spec fn distances_in_group(habitats: [Habitat], group: Int) -> [Metres] {
  all_distances(habitats.filter(habitat => habitat.group is some(own) and own == group))
}

// How many nests were seen at one distance from one habitat's lines.
spec fn count_in(habitat: Int, distance: Metres, lines: [Line], sightings: [Sighting]) -> Int {
  sightings.count(seen => {
    seen.line < lines.size and lines[seen.line].habitat == habitat and seen.distance == distance
  })
}

// How many nests were seen at one distance from one line.
spec fn count_on(line: Int, distance: Metres, sightings: [Sighting]) -> Int {
  sightings.count(seen => seen.line == line and seen.distance == distance)
}

// Returns the survey's habitats, in its order.
pub fn tally(survey: Survey, sightings: [Sighting]) -> List<Habitat> {
  claim result.size == survey.habitats.size

  // Each habitat has all its own lines, whatever was seen on them, and the nests of those lines.
  claim every at, habitat in result {
    habitat.name == survey.habitats[at]
      and habitat.group == survey.group_of(at)
      and has_own_lines(habitat, at, survey.lines, sightings)
      and has_own_nests(habitat, at, survey.lines, sightings)
  }

  // Between them, the habitats lose no nest and repeat none.
  claim has_every_nest(all_distances(result), sightings) by {
    habitats_share_out(result, survey.lines, sightings, result.size)
  }

  all_seen: ProofOnly<List<Sighting>> = proof_only(sightings)
  by_line = distances_by_line(survey.lines.size, sightings)
  List.filled_by(survey.habitats.size, at => {
    gather(survey.habitats[at], survey.group_of(at), at, survey.lines, by_line, all_seen)
  })
}

// Whether each line has the distance of each nest on it, once, and no others.
spec fn is_sorted_into(by_line: [List<Metres>], sightings: [Sighting]) -> Bool {
  every line, distances in by_line {
    distances.size == sightings.count(seen => seen.line == line) and every distance: Metres {
      distances.count_of(distance) == count_on(line, distance, sightings)
    }
  }
}

fn distances_by_line(line_count: Size, sightings: [Sighting]) -> List<List<Metres>> {
  // These claims only help to prove tally's.
  claim result.size == line_count
  claim is_sorted_into(result, sightings)
  claim every seen in sightings { seen.line < line_count }

  var by_line = List.filled(line_count, List<Metres>())
  for sighting in sightings { by_line[sighting.line].push(sighting.distance) }
  by_line
}

fn gather(
  name: Str,
  group: Size?,
  position: Int,
  lines: [Line],
  by_line: [List<Metres>],
  sightings: ProofOnly<List<Sighting>>,
) -> Habitat {
  require by_line.size == lines.size
  proved require is_sorted_into(by_line, sightings)

  // These claims only help to prove tally's.
  claim result.name == name and result.group == group
  claim has_own_lines(result, position, lines, sightings)
  claim has_own_nests(result, position, lines, sightings)

  var habitat = Habitat { name, group, surveyed: 0, lines: [], distances: [] }
  for at, line in lines {
    invariant habitat.lines.map(walked => walked.key)
      == range_list(0, at).filter(i => lines[i].habitat == position).map(i => lines[i].key)
    invariant habitat.lines.map(walked => walked.length)
      == range_list(0, at).filter(i => lines[i].habitat == position).map(i => lines[i].length)
    invariant habitat.lines.map(walked => walked.nest_count)
      == range_list(0, at)
        .filter(i => lines[i].habitat == position)
        .map(i => sightings.count(seen => seen.line == i))
    invariant has_own_nests(habitat, position, lines[..at], sightings)

    proof one_more_line(position, lines, at, sightings)

    if line.habitat != position { continue }
    habitat.surveyed += line.length
    habitat.lines.push(WalkedLine {
      key: line.key,
      length: line.length,
      nest_count: by_line[at].size,
    })

    habitat.distances.extend(by_line[at])
  }

  habitat
}
