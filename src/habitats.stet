// What was walked and seen in each habitat.
import ./nests { Metres, Sighting }
import ./survey { Km, Line, Survey }

pub data WalkedLine { length: Km, nest_count: Int }

pub data Habitat {
  name: Text,
  surveyed: Km,
  lines: List<WalkedLine>,
  distances: List<Metres>,  // One for each nest that's counted.
}

pub fn Habitat.nest_count(self) -> Size { @distances.size }

// Returns the survey's habitats, in its order.
pub fn tally(survey: Survey, sightings: [Sighting]) -> List<Habitat> {
  claim result.size == survey.habitats.size

  // The distance surveyed depends on the lines alone.
  claim every at, habitat in result {
    habitat.surveyed == survey.lines.filter(line => line.habitat == at).sum(line => line.length)
  }

  // Each habitat has as many nests as were counted on its lines.
  claim every at, habitat in result {
    habitat.nest_count() == range_list(0, survey.lines.size).sum(line => {
      if survey.lines[line].habitat == at { sightings.count(seen => seen.line == line) } else { 0 }
    })
  }

  by_line = distances_by_line(survey.lines.size, sightings)
  List.filled_by(survey.habitats.size, at => gather(survey.habitats[at], at, survey.lines, by_line))
}

fn distances_by_line(line_count: Size, sightings: [Sighting]) -> List<List<Metres>> {
  claim result.size == line_count

  // Sorting the nests into lines loses none and repeats none.
  claim result.sum(distances => distances.size) == sightings.size
  claim every line in 0..line_count {
    result[line].size == sightings.count(sighting => sighting.line == line)
  }

  var by_line = List.filled(line_count, List<Metres>())
  for sighting in sightings { by_line[sighting.line].push(sighting.distance) }
  by_line
}

fn gather(name: Str, position: Int, lines: [Line], by_line: [List<Metres>]) -> Habitat {
  require by_line.size == lines.size

  // Each of the habitat's lines counts in full, whatever was seen on it.
  claim result.surveyed == lines.filter(line => line.habitat == position).sum(line => line.length)
  claim result.lines.size == lines.count(line => line.habitat == position)

  // It has the nests of those lines, and no others.
  claim result.nest_count() == range_list(0, lines.size).sum(at => {
    if lines[at].habitat == position { by_line[at].size } else { 0 }
  })

  var habitat = Habitat { name, surveyed: 0, lines: [], distances: [] }
  for at, line in lines {
    if line.habitat != position { continue }
    habitat.surveyed += line.length
    habitat.lines.push(WalkedLine { length: line.length, nest_count: by_line[at].size })
    habitat.distances.extend(by_line[at])
  }

  habitat
}
