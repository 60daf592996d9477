// Lemmas that add up the nests a line at a time, and then a habitat at a time.
part of habitats

proof fn one_more_line(habitat: Int, lines: [Line], at: Int, sightings: [Sighting]) {
  require 0 <= at < lines.size

  claim every distance: Metres {
    count_in(habitat, distance, lines[..at + 1], sightings)
      == count_in(habitat, distance, lines[..at], sightings)
        + if lines[at].habitat == habitat { count_on(at, distance, sightings) } else { 0 }
  }
}

// The first `count` habitats have the nests of their lines.
proof fn habitats_share_out(habitats: [Habitat], lines: [Line], sightings: [Sighting], count: Int) {
  require 0 <= count <= habitats.size
  require every at, habitat in habitats { has_own_nests(habitat, at, lines, sightings) }

  claim every distance: Metres {
    all_distances(habitats[..count]).count_of(distance)
      == count_before(count, distance, lines, sightings)
  }

  if count > 0 {
    habitats_share_out(habitats, lines, sightings, count - 1)
    one_more_habitat(count - 1, lines, sightings)
  }
}

proof fn one_more_habitat(habitat: Int, lines: [Line], sightings: [Sighting]) {
  claim every distance: Metres {
    count_before(habitat + 1, distance, lines, sightings)
      == count_before(habitat, distance, lines, sightings)
        + count_in(habitat, distance, lines, sightings)
  }
}

// How many nests were seen at one distance in the habitats that come before this one.
spec fn count_before(habitat: Int, distance: Metres, lines: [Line], sightings: [Sighting]) -> Int {
  sightings.count(seen => {
    seen.line < lines.size and lines[seen.line].habitat < habitat and seen.distance == distance
  })
}
