// Surveys for tests to compare. In each, a row of the lines file is followed by its nests'
// distances.

pub fn lines_csv(survey: Str) -> Text {
  "line,habitat,length_km\n{survey.words().filter(word => word.has(',')).join("\n")}\n"
}

pub fn nests_csv(survey: Str) -> Text {
  var text = "nest,line,distance_m,exclude\n", line = "", count = 0
  for word in survey.words() {
    if word.cut(',') is (name, some(_)) {
      line = name
    } else {
      count += 1
      text.add("n{count},{line},{word},\n")
    }
  }

  text
}

pub const rates_csv = """
  rate,habitat,estimate,se
  share_building,,0.89,0.02
  nests_per_day,,1.15,0.08
  days_to_decay,,250,35

  """

pub const peat_earlier = """
  P1,Peat,1 14.5 0.8
  P2,Peat,1 1.9 0.4 8.2 5.3 6.5 15.8 4.4 1.3 9.6 3.3 22.4 21.2 7.3 19.4 15.3 20.2 10.1 3.7 8.9 2.8
  P3,Peat,1 6.9 1.8 7.8 14.9 1.6 12.7
  P4,Peat,1 4.0 11.2 0.9 18.6 16.3 8.4 3.2 5.1 11.7 7.1 3.9 16.8 6.3 5.5 5.0 12.0 5.9 10.4 4.8 2.3
    8.0 4.2 13.7 6.1 7.5 10.6 14.1 0.3
  P5,Peat,1 3.5 1.1 6.7 2.5
  P6,Peat,1 9.8 8.6 24.0 18.0 0.1 10.9 9.3 0.6 13.0 2.1 4.6 9.1
  P7,Peat,1
  P8,Peat,1 12.4 11.5 13.4 2.6 5.7 1.4 17.4 3.0
  """

pub const peat_now = """
  P1,Peat,1 18.0
  P2,Peat,1 8.3 5.2 4.7 15.3 0.7 2.4 22.7 3.3
  P3,Peat,1 7.8 4.2
  P4,Peat,1 9.5 19.9 6.2 10.9 0.2 10.2 12.4 2.9 5.7 11.6 6.7
  P5,Peat,1 7.2
  P6,Peat,1 1.5 3.8 1.1 13.3 14.2
  P7,Peat,1
  P8,Peat,1 16.5 8.9 2.0
  """

pub const too_few_nests = """
  P1,Peat,1 20.9 12.2 0.5
  P2,Peat,1 16.8 6.6 5.5 3.4 9.1
  P3,Peat,1 7.8 14.2
  P4,Peat,1 4.4 1.4 10.6 2.4
  """

pub const burnt_and_peat = """
  B1,Burnt,1 18.7 20.5 0.9
  B2,Burnt,1 3.5 10.2 0.5 8.6
  B3,Burnt,1 11.4 3.9
  P1,Peat,1 6.8 4.3 9.1 13.5 2.0
  P2,Peat,1 7.2 12.0 17.3 23.0 5.5 9.7 7.7 5.1 16.2
  P3,Peat,1 0.2 14.3 1.3 2.4
  P4,Peat,1 10.8 4.7 8.2 5.9 12.7 15.2 2.8 6.3 1.6 3.1
  """

pub const peat_and_ridge = """
  P1,Peat,1 18.0 8.3 5.2 4.7
  P2,Peat,1 15.3 0.7 2.4 22.7 3.3 7.8 4.2 9.5
  P3,Peat,1 19.9 6.2
  P4,Peat,1 10.9 0.2 10.2 12.4 2.9 5.7 11.6 6.7 7.2 1.5 3.8
  R1,Ridge,1 1.1 13.3
  R2,Ridge,1 14.2 16.5 8.9
  R3,Ridge,1 2.0
  """

pub const six_lines = """
  P1,Peat,1 14.3 0.9 4.0 0.5 20.1 10.8 1.9 3.3 6.3 21.6 9.8
  P2,Peat,1 7.5 18.8 8.0 15.1 8.8 3.7 1.2 6.7 17.7
  P3,Peat,0.8 23.7 5.2 8.4 11.8 7.1 13.7
  P4,Peat,2
  P5,Peat,1 4.4 10.3 15.9 0.2 5.5 2.3 4.8 9.3 12.4 11.3 13.0 2.6 5.9 1.6
  P6,Peat,1.4 16.7 3.0
  """

pub const three_lines_kept = """
  p1,PEAT,1.5 12.5 17.0 4.8 4.4 11.5 0.6 2.2 20.4 9.2 5.8 3.9 7.9 7.4
  P2,PEAT,1 0.2 3.1 10.7
  P3,PEAT,0.8 2.6 5.3 9.9 6.3 6.8 1.4 3.5
  P7,PEAT,2
  P8,PEAT,1.2 1.0 13.6 15.1 8.5 1.8
  """

pub const hill_and_peat = """
  H1,Hill,1 3.0 12.6 0.7
  H2,Hill,1 7.5
  H3,Hill,1 22.6 7.3 11.8 15.8
  H4,Hill,1 6.2 3.2
  H5,Hill,1 7.9 3.7 21.5
  H6,Hill,1 1.6
  P1,Peat,1 13.6 12.1 24.1 6.0
  P2,Peat,1 0.8 10.3 4.0 6.4 9.4 6.8 8.7 8.5 2.5 19.7 5.9 4.8 1.5 16.2 13.9 20.5 3.3 1.1 6.9 1.8
  P3,Peat,1 1.0 15.0 16.7 14.6 2.9 13.2
  P4,Peat,1 11.0 10.5 8.9 3.5 9.1 5.7 5.0 4.5 17.2 2.2 5.3 19.0 7.7 4.3 12.9 7.1 3.8 9.8 17.8 0.2
    12.3 0.4 15.4 6.6 2.1 4.6 5.5 18.4
  P5,Peat,1 0.1 9.6 8.3 0.5
  P6,Peat,1 11.3 1.9 4.2 8.1 10.8 10.0 11.5 2.4 5.2 1.3 14.3 2.7
  """

pub const peat_and_hill = """
  P1,Peat,1 7.0
  P2,Peat,1 4.3 19.2 3.4 6.8 12.3 0.4 0.8 3.0
  P3,Peat,1 15.5 9.6
  P4,Peat,1 22.3 4.1 5.7 4.7 1.9 3.6 16.0 1.0 0.6 10.4 10.7
  P5,Peat,1 14.1
  P6,Peat,1 7.9 1.7 20.0 7.7 5.5
  H1,Hill,1 3.9 1.4 2.1 8.4 5.9 11.0 12.0 6.4 8.6
  H2,Hill,1 13.0 2.4 13.3
  H3,Hill,1 11.6 6.6 8.1 17.1 9.1 18.4 3.8 1.2 7.2 2.6 9.4 23.9
  H4,Hill,1 5.3 8.9 0.1 10.2 16.5 7.4
  H5,Hill,1 5.1 4.5 11.3 17.7 0.3 14.6 2.3 4.9 9.9 13.7
  H6,Hill,1 12.6 15.0 2.8 6.1 1.5 21.1 3.2
  """

pub const before_fire = """
  P1,Peat,1 14.6 0.7 1.9 0.4 8.1
  P2,Peat,1 5.3 6.4 15.8 4.4 1.2 9.4 3.3 12.4 21.3
  P3,Peat,1 7.2 19.4 24.0 20.3
  P4,Peat,1 9.9 3.6 8.7 2.8 6.8 1.8 7.6 15.0 1.6 15.4
  B1,Burnt,1 4.0 11.0 0.9 11.5 16.3
  B2,Burnt,1 8.3 3.1 5.1 11.8 7.0 3.8 22.5
  B3,Burnt,1 6.2 5.5 4.9 17.4
  B4,Burnt,1 5.8 10.2 4.7 2.3 7.9 4.2
  B5,Burnt,1 13.8 18.7 7.4 10.4 14.2 0.2 3.5 13.4
  B6,Burnt,1 1.1 6.6 2.4 9.7 8.5
  R1,Regrown,1
  R2,Regrown,1
  R3,Regrown,1
  E1,Empty,1
  E2,Empty,1
  S1,Single,1 6.0 18.0 0.1 10.7 9.2 0.6 12.8 2.1 4.5
  S2,Single,1 9.0 12.1 11.2 13.1 2.6 5.6 1.4 16.9 2.9
  """

pub const after_fire = """
  P1,Peat,1 14.7 19.6 5.8 5.2
  P2,Peat,1 13.6 0.7 2.7 22.5 10.9 6.9 4.7 9.5
  P3,Peat,1 8.8 0.2
  P4,Peat,1 3.7 12.7 3.2 6.3 11.8 7.5 8.1 1.7 4.2 1.2 16.0
  B1,Burnt,1
  B2,Burnt,1
  B3,Burnt,1
  B4,Burnt,1
  B5,Burnt,1
  B6,Burnt,1
  R1,Regrown,1 17.6
  R2,Regrown,1
  R3,Regrown,1 10.2
  E1,Empty,1
  E2,Empty,1
  S1,Single,1 2.2
  """
