test "lines and habitats with no nests are still surveyed" {
  survey = Survey.parse("line,habitat,length_km\nA,Peat,1\nB,Hill,4\nC,Peat,2.5\n")
  seen = [Sighting { line: 2, distance: 7 }, Sighting { line: 2, distance: 3 }]
  expect tally(survey, seen) == [
    Habitat {
      name: "Peat",
      surveyed: 3.5,
      lines: [
        WalkedLine { key: sheet.key_of("A"), length: 1, nest_count: 0 },
        WalkedLine { key: sheet.key_of("C"), length: 2.5, nest_count: 2 },
      ],
      distances: [7, 3],
    },
    Habitat {
      name: "Hill",
      surveyed: 4,
      lines: [WalkedLine { key: sheet.key_of("B"), length: 4, nest_count: 0 }],
      distances: [],
    },
  ]
}

fn effective_lines_of(lengths_km: [Str]) -> Int {
  var text = "line,habitat,length_km\n"
  for at, length in lengths_km { text.add("{at},Peat,{length}\n") }
  tally(Survey.parse(text), [])[0].effective_lines()
}

test "a count of lines that ends in a half is rounded up, and one that's a hair less isn't" {
  expect effective_lines_of(["0.1", "0.1", "0.1", "0.1", "0.6"]) == 3
  expect effective_lines_of(["0.1", "0.1", "0.1", "0.1", "0.600001"]) == 2
  expect effective_lines_of(["5000", "5000", "5000", "5000", "30000"]) == 3
  expect effective_lines_of(["5000", "5000", "5000", "5000", "30000.000001"]) == 2
}

test "equal lines all count, however long or many they are" {
  count = each(1, 2, 3, 7, 5000)
  expect effective_lines_of(List.filled(count, each("0.001", "1.1", "40000"))) == count
}
