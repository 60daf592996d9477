fn parse_rows(rows: Str) -> List<F64> {
  parse("habitat,area_km2\n{rows}", Survey.parse("line,habitat,length_km\nA,Peat,1\nB,Hill,1\n"))
}

expect parse_rows("hill,20\nPeat,7.5\n") == [7.5, 20.0]
expect parse_rows("Peat,7.5\n") fails Mistake { row: none, message: "there's no area for Hill" }

test "an area that's repeated, impossible or not surveyed is refused" {
  row = each("Peat,3", "Hill,0", "Heath,9")
  expect parse_rows("Peat,7.5\n{row}\n") fails Mistake { row: 3, .. }
}
