// The lines that were walked, the habitats that they're in, and which of those look alike.
import ./sheet { Mistake, NameKey, key_of }

// Lengths are kept to the millimetre, so that they add up exactly.
pub type Km = Decimal(6)

const shortest_line_km = 0.001
const longest_line_km = 40_000.0  // Once around the Earth.

// `habitat` is a position in the survey's `habitats`.
pub data Line { key: NameKey, habitat: Size, length: Km }

pub type Survey {
  pub readonly habitats: List<Text> = [],
  pub readonly lines: List<Line> = [],
  pub readonly groups: List<Text> = [],  // In the order that they're first named.
  groups_by_habitat: Map<Size, Size> = Map(),
  group_positions: Map<NameKey, Size> = Map(),
  habitat_positions: Map<NameKey, Size> = Map(),
  line_positions: Map<NameKey, Size> = Map(),
}
  // Every line is in one of the habitats, so none can drop out of the totals.
  claim every line in @lines { line.habitat < @habitats.size }
  claim every _, position in @habitat_positions { position < @habitats.size }

pub fn Survey.parse(text: Str) -> Survey {
  var survey = Survey {}
  sheet.each_row(
    text,
    ["line", "habitat", "length_km"],
    row => survey.add_line(row),
    optional_columns: ["curve_group"],
  )

  if survey.lines.is_empty() { fail Mistake { row: none, message: "there are no lines" } }
  survey
}

pub fn Survey.find_line(self, name: Str) -> Size? { @line_positions.get(key_of(name)) }

// Reads the habitat column of a row in another file.
pub fn Survey.habitat_of(self, row: sheet.Row) -> Size {
  name = row.text("habitat")
  @find_habitat(name) else fail row.mistake("no line is in the habitat {name}")
}

pub fn Survey.find_habitat(self, name: Str) -> Size? { @habitat_positions.get(key_of(name)) }

// Takes a position in `habitats`, and returns one in `groups`.
pub fn Survey.group_of(self, habitat: Size) -> Size? { @groups_by_habitat.get(habitat) }

fn Survey.add_line(edit self, row: sheet.Row) {
  name = row.text("line")
  if @find_line(name) is not none { fail row.mistake("line {name} is listed twice") }

  length = Km.from_float(row.quantity("length_km", shortest_line_km, longest_line_km), :half_even)
    else panic("the longest line fits")
  habitat = @find_or_add_habitat(row.text("habitat"))
  @read_group(row, habitat)

  key = key_of(name)
  @line_positions[key] = @lines.size
  @lines.push(Line { key, habitat, length })
}

fn Survey.find_or_add_habitat(edit self, name: Str) -> Size {
  if @find_habitat(name) is some(known) { return known }

  position = @habitats.size
  @habitat_positions[key_of(name)] = position
  @habitats.push(name)
  position
}

fn Survey.read_group(edit self, row: sheet.Row, habitat: Size) {
  name = row.optional_text("curve_group") else return
  group = @find_or_add_group(name)
  if @group_of(habitat) is some(known) and known != group {
    fail row.mistake("{@habitats[habitat]} can't be in both the groups {@groups[known]} and {name}")
  }

  @groups_by_habitat[habitat] = group
}

fn Survey.find_or_add_group(edit self, name: Str) -> Size {
  if @group_positions.get(key_of(name)) is some(known) { return known }

  position = @groups.size
  @group_positions[key_of(name)] = position
  @groups.push(name)
  position
}
