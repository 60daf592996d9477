import ./sheet { Mistake }

fn parse_rows(rows: Str) -> List<Nest> {
  survey = Survey.parse("line,habitat,length_km\nA,Peat,1\nB,Peat,1\n")
  parse("nest,line,distance_m,exclude\n{rows}", survey)
}

fn counted(line: Size, distance: Metres) -> Verdict { :counted(Sighting { line, distance }) }

test "each reason for leaving a nest out" {
  nests = parse_rows("n1,A,0,\nn2,b,20,\nn3,A,20.001,\nn4,Z,3,\nn5,A,,\nn6,A,?,bear\nN1,a,0.0,\n")
  expect screen(nests, 20) == [
    counted(0, 0),
    counted(1, 20),
    :excluded(:beyond_strip(20.001)),
    :excluded(:unknown_line),
    :excluded(:no_distance),
    :excluded(:by_team("bear")),
    :excluded(:repeat_of(2)),
  ]
}

test "a nest whose first row is no use is counted from its second" {
  first = each("n1,A,,", "n1,,4,", "n1,A,9,measured again")
  expect screen(parse_rows("{first}\nn1,B,4,\n"), 20)[1] == counted(1, 4)
}

test "one name in two places is refused" {
  second = each("n1,B,4,", "n1,A,5,")
  expect parse_rows("n1,A,4,\n{second}\n") fails Mistake { row: 3, .. }
}

test "a nest with no name or an impossible distance is refused" {
  expect parse_rows(each(",A,4,", "n1,A,-4,", "n1,A,near,", "n1,A,1e300,")) fails Mistake {
    row: 2,
    ..,
  }
}

fn width_for(distances: [Int]) -> Metres? {
  var rows = ""
  for at, distance in distances { rows.add("n{at},A,{distance},\n") }
  usual_width(parse_rows(rows))
}

test "the usual width leaves out at most one nest in twenty" {
  expect width_for([]) is none
  expect width_for(List.filled_by(19, i => 19 - i)) == 19
  expect width_for(List.filled_by(20, i => 20 - i)) == 19
  expect width_for(List.filled_by(100, i => 100 - i)) == 95
  expect width_for(List.filled(100, 7)) == 7
}

test "rows that are left out don't move the usual width" {
  expect usual_width(parse_rows("n1,A,4,\n".repeat(40) + "n2,A,9,\nn3,Z,50,\nn4,A,60,bear\n")) == 9
}
