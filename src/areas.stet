// How much land each habitat covers.
import ./sheet { Mistake }
import ./survey { Survey }

const smallest_km2 = 0.000001
const largest_km2 = 510_000_000.0  // The whole Earth.

// Returns each habitat's area in km². None may be left out, or the total would be too low.
pub fn parse(text: Str, survey: Survey) -> List<F64> {
  var given = Map<Size, F64>()
  sheet.each_row(text, ["habitat", "area_km2"], row => {
    habitat = survey.habitat_of(row)
    if given.has(habitat) {
      fail row.mistake("{survey.habitats[habitat]} is listed twice")
    }

    given[habitat] = row.quantity("area_km2", smallest_km2, largest_km2)
  })

  var areas = List<F64>()
  for at, name in survey.habitats {
    area = given.get(at) else fail Mistake { row: none, message: "there's no area for {name}" }
    areas.push(area)
  }

  areas
}
