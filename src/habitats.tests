test "lines and habitats with no nests are still surveyed" {
  survey = Survey.parse("line,habitat,length_km\nA,Peat,1\nB,Hill,4\nC,Peat,2.5\n")
  seen = [Sighting { line: 2, distance: 7 }, Sighting { line: 2, distance: 3 }]
  expect tally(survey, seen) == [
    Habitat {
      name: "Peat",
      surveyed: 3.5,
      lines: [
        WalkedLine { key: sheet.key_of("A"), length: 1, nest_count: 0 },
        WalkedLine { key: sheet.key_of("C"), length: 2.5, nest_count: 2 },
      ],
      distances: [7, 3],
    },
    Habitat {
      name: "Hill",
      surveyed: 4,
      lines: [WalkedLine { key: sheet.key_of("B"), length: 4, nest_count: 0 }],
      distances: [],
    },
  ]
}
