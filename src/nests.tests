import unicode
import ./sheet { Mistake }

fn two_lines() -> Survey { Survey.parse("line,habitat,length_km\nA,Peat,1\nB,Peat,1\n") }

fn parse_rows(rows: Str) -> List<Nest> {
  parse("nest,line,distance_m,exclude\n{rows}", two_lines())
}

fn counted(line: Size, distance: Metres) -> Verdict { :counted(Sighting { line, distance }) }

test "each reason for leaving a nest out" {
  nests = parse_rows("n1,A,0,\nn2,b,20,\nn3,A,20.001,\nn4,Z,3,\nn5,A,,\nn6,A,?,bear\nN1,a,0.0,\n")
  expect screen(nests, 20) == [
    counted(0, 0),
    counted(1, 20),
    :excluded(:beyond_strip(20.001)),
    :excluded(:unknown_line),
    :excluded(:no_distance),
    :excluded(:by_team("bear")),
    :excluded(:repeat_of(2)),
  ]
}

test "a nest whose first row is no use is counted from its second" {
  first = each("n1,A,,", "n1,,4,", "n1,A,9,measured again")
  expect screen(parse_rows("{first}\nn1,B,4,\n"), 20)[1] == counted(1, 4)
}

test "one name in two places is refused" {
  second = each("n1,B,4,", "n1,A,5,")
  expect parse_rows("n1,A,4,\n{second}\n") fails Mistake { row: 3, .. }
}

test "a nest with no name or an impossible distance is refused" {
  expect parse_rows(each(",A,4,", "n1,A,-4,", "n1,A,near,", "n1,A,1e300,")) fails Mistake {
    row: 2,
    ..,
  }
}

// README.md's list of what means the same as a blank under exclude.
table Denial | word: Str {
  no         | "no"
  n          | "n"
  untrue     | "false"
  zero       | "0"
  na         | "na"
  n_slash_a  | "n/a"
  dash       | "-"
}

table Padding | text: Str {
  bare        | ""
  spaces      | "  "
  no_break    | "\u{a0}"
}

data TypedDenial { denial: Denial, capitals: [Bool; 5], left: Padding, right: Padding }

fn TypedDenial.cell(self) -> Text {
  var cell: Text = @left.text
  for at, letter in @denial.word.bytes {
    cell.push(if @capitals[at] { letter.upper_ascii() } else { letter })
  }

  cell + @right.text
}

// A row's other cells, for each thing that can become of a row.
table Rest     | cells: Str {
  ordinary     | "n1,A,4"
  elsewhere    | "n1,B,4"
  unknown_line | "n2,Z,4"
  no_distance  | "n3,A,"
  unreadable   | "n4,A,near"
  nameless     | ",A,4"
  unused       | ",,"
  unused_long  | ", ,,,"
}

type TypedRows = List<(Rest, TypedDenial)> where it.size <= 4
type Outcome = accepted(List<Nest>) | refused(Mistake)

// Each row has its other cells, and one for exclude, which goes in at `column`.
fn outcome_of(rows: [(Rest, Text)], column: Size) -> Outcome {
  var text = with_cell("nest,line,distance_m", column, "exclude")
  for (rest, exclude) in rows { text.add(with_cell(rest.cells, column, exclude)) }
  :accepted(parse(text, two_lines()) catch mistake { return :refused(mistake) })
}

fn with_cell(row: Str, column: Size, cell: Str) -> Text {
  var cells = row.split(',').list()
  cells.insert(column, cell)
  "{cells.join(",")}\n"
}

test "any way of saying no under exclude is read as a blank is, on any row" (rows: TypedRows) {
  column = each(0, 1, 3)
  expect outcome_of(rows.map(((rest, typed)) => (rest, typed.cell())), column)
    == outcome_of(rows.map(((rest, _)) => (rest, Text(""))), column)
}

test "any more text under exclude is a reason" (typed: TypedDenial) {
  word = unicode.trim(typed.cell())
  cell = each("{word} leaves left", "tree {word}", "{word}.", "{word}{word}")
  expect screen(parse_rows("n1,A,4,{cell}\n"), 20) == [:excluded(:by_team(cell))]
}

test "those words aren't blanks in any other column" (typed: TypedDenial) {
  expect screen(parse_rows("{typed.cell()},A,0,\n"), 20) == [counted(0, 0)]
  expect parse_rows(",,{typed.cell()},\n") fails Mistake { row: 2, message: "nest is blank" }
}

fn width_for(distances: [Int]) -> Metres? {
  var rows = ""
  for at, distance in distances { rows.add("n{at},A,{distance},\n") }
  usual_width(parse_rows(rows))
}

test "the usual width leaves out at most one nest in twenty" {
  expect width_for([]) is none
  expect width_for(List.filled_by(19, i => 19 - i)) == 19
  expect width_for(List.filled_by(20, i => 20 - i)) == 19
  expect width_for(List.filled_by(100, i => 100 - i)) == 95
  expect width_for(List.filled(100, 7)) == 7
}

test "rows that are left out don't move the usual width" {
  expect usual_width(parse_rows("n1,A,4,\n".repeat(40) + "n2,A,9,\nn3,Z,50,\nn4,A,60,bear\n")) == 9
}
