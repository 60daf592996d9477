const header = "line,habitat,length_km\n"

test "a habitat is the same however it's capitalized, and keeps its first spelling" {
  survey = Survey.parse("{header}A,Peat swamp,1.5\nB,Hill,2\nC,PEAT SWAMP ,0.1234567\n")
  expect survey.habitats == ["Peat swamp", "Hill"]
  expect survey.lines == [
    Line { key: key_of("A"), habitat: 0, length: 1.5 },
    Line { key: key_of("B"), habitat: 1, length: 2 },
    Line { key: key_of("C"), habitat: 0, length: 0.123457 },
  ]
  expect survey.find_line("c") == 2
  expect survey.find_line("D") is none
}

test "a line can't add to the distance twice" {
  expect Survey.parse("{header}A,Peat,1\na,Hill,2\n") fails Mistake {
    row: 3,
    message: "line a is listed twice",
  }
}

test "a line needs a name, a habitat and a length" {
  row = each(",Peat,1", "A,,1", "A,Peat,", "A,Peat,0", "A,Peat,-1", "A,Peat,1e30")
  expect Survey.parse("{header}{row}\n") fails Mistake { row: 2, .. }
}

expect Survey.parse(header) fails Mistake { row: none, message: "there are no lines" }
