const building = "share_building,,0.5,0\nnests_per_day,,2,0.1\n"

fn parse_rows(rows: Str) -> List<Rates> {
  survey = Survey.parse("line,habitat,length_km\nA,Peat,1\nB,Hill,1\n")
  parse("rate,habitat,estimate,se\n{rows}", survey)
}

test "a habitat's own rate is used in place of the general one, whichever comes first" {
  general = "days_to_decay,,200,20\n"
  peat = "days_to_decay,peat,365,40\n"
  found = parse_rows(building + each(general + peat, peat + general))
  expect found.map(rates => rates.nests_per_orangutan()) == [365.0, 200.0]
}

test "no rate is assumed" {
  expect parse_rows("{building}days_to_decay,Peat,365,40\n") fails Mistake {
    row: none,
    message: "there's no days_to_decay for Hill",
  }
}

test "a row that's impossible, repeated or for nowhere is refused" {
  row = each(
    "days_to_decay,,0,1",
    "days_to_decay,,200,-1",
    "days_to_decay,,200,",
    "days_to_decay,Peet,200,20",
    "decay,,200,20",
    "share_building,Peat,90,0",
    "nests_per_day,,1,0.1",
  )
  expect parse_rows(building + row) fails Mistake { row: 4, .. }
}
