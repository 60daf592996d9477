const header = "line,habitat,length_km\n"

test "a habitat is the same however it's capitalized, and keeps its first spelling" {
  survey = Survey.parse("{header}A,Peat swamp,1.5\nB,Hill,2\nC,PEAT SWAMP ,0.1234567\n")
  expect survey.habitats == ["Peat swamp", "Hill"]
  expect survey.lines == [
    Line { key: key_of("A"), habitat: 0, length: 1.5 },
    Line { key: key_of("B"), habitat: 1, length: 2 },
    Line { key: key_of("C"), habitat: 0, length: 0.123457 },
  ]
  expect survey.find_line("c") == 2
  expect survey.find_line("D") is none
}

test "a line can't add to the distance twice" {
  expect Survey.parse("{header}A,Peat,1\na,Hill,2\n") fails Mistake {
    row: 3,
    message: "line a is listed twice",
  }
}

test "a line needs a name, a habitat and a length" {
  row = each(",Peat,1", "A,,1", "A,Peat,", "A,Peat,0", "A,Peat,-1", "A,Peat,1e30")
  expect Survey.parse("{header}{row}\n") fails Mistake { row: 2, .. }
}

expect Survey.parse(header) fails Mistake { row: none, message: "there are no lines" }

const grouped_header = "line,habitat,length_km,curve_group\n"

fn Survey.group_names(self) -> List<Text?> {
  List.filled_by(@habitats.size, at => @group_of(at).map(group => @groups[group]))
}

test "a habitat is in the group that any of its lines names, as that was first spelled" {
  rows = "A,Hill,1,\nB,Peat,1,Open\nC,Hill,1, thick \nD,Ridge,1, \nE,Scrub,1,THICK\nF,hill,1,\n"
  survey = Survey.parse(grouped_header + rows)
  expect survey.groups == ["Open", "thick"]
  expect survey.group_names() == ["thick", "Open", none, "thick"]
}

test "a group may have a habitat's name without having that habitat" {
  expect Survey.parse("{grouped_header}A,Peat,1,\nB,Hill,1,Peat\n").group_names() == [none, "Peat"]
}

test "a blank column of groups is the same as none" {
  expect Survey.parse("{grouped_header}A,Peat,1,\n") == Survey.parse("{header}A,Peat,1\n")
}

test "a habitat can't be in two groups" {
  rows = "A,Hill,1,Thick\nB,Hill,1,\nC,Hill,1,THICK\nD,HILL,1,Open\nE,Hill,1,Burnt\n"
  expect Survey.parse(grouped_header + rows) fails Mistake {
    row: 5,
    message: "Hill can't be in both the groups Thick and Open",
  }
}

test "the column of groups can't be given twice" {
  expect Survey.parse("curve_group,{grouped_header}Open,A,Peat,1,Thick\n") fails Mistake {
    row: none,
    message: "two columns are named curve_group",
  }
}

test "a name keeps the spaces that it was first spelled with" {
  rows = "A,\u{a0}Peat\u{a0} swamp,1,Wet  land\nB,Peat swamp,1,Wet land\n"
  survey = Survey.parse(grouped_header + rows)
  expect survey.habitats == ["Peat\u{a0} swamp"] and survey.groups == ["Wet  land"]
}

test "a heading is given twice even if one has a no-break space" {
  expect Survey.parse("habitat\u{a0},{header}Hill,A,Peat,1\n") fails Mistake {
    row: none,
    message: "two columns are named habitat",
  }
}
