// Surveys for tests to compare. In each, a row of the lines file is followed by its nests'
// distances.

pub fn lines_csv(survey: Str) -> Text {
  "line,habitat,length_km\n{survey.words().filter(word => word.has(',')).join("\n")}\n"
}

pub fn nests_csv(survey: Str) -> Text {
  var text = "nest,line,distance_m,exclude\n", line = "", count = 0
  for word in survey.words() {
    if word.cut(',') is (name, some(_)) {
      line = name
    } else {
      count += 1
      text.add("n{count},{line},{word},\n")
    }
  }

  text
}

pub const rates_csv = """
  rate,habitat,estimate,se
  share_building,,0.89,0.02
  nests_per_day,,1.15,0.08
  days_to_decay,,250,35

  """

pub const peat_earlier = """
  P1,Peat,1 14.5 0.8
  P2,Peat,1 1.9 0.4 8.2 5.3 6.5 15.8 4.4 1.3 9.6 3.3 22.4 21.2 7.3 19.4 15.3 20.2 10.1 3.7 8.9 2.8
  P3,Peat,1 6.9 1.8 7.8 14.9 1.6 12.7
  P4,Peat,1 4.0 11.2 0.9 18.6 16.3 8.4 3.2 5.1 11.7 7.1 3.9 16.8 6.3 5.5 5.0 12.0 5.9 10.4 4.8 2.3
    8.0 4.2 13.7 6.1 7.5 10.6 14.1 0.3
  P5,Peat,1 3.5 1.1 6.7 2.5
  P6,Peat,1 9.8 8.6 24.0 18.0 0.1 10.9 9.3 0.6 13.0 2.1 4.6 9.1
  P7,Peat,1
  P8,Peat,1 12.4 11.5 13.4 2.6 5.7 1.4 17.4 3.0
  """

pub const peat_now = """
  P1,Peat,1 18.0
  P2,Peat,1 8.3 5.2 4.7 15.3 0.7 2.4 22.7 3.3
  P3,Peat,1 7.8 4.2
  P4,Peat,1 9.5 19.9 6.2 10.9 0.2 10.2 12.4 2.9 5.7 11.6 6.7
  P5,Peat,1 7.2
  P6,Peat,1 1.5 3.8 1.1 13.3 14.2
  P7,Peat,1
  P8,Peat,1 16.5 8.9 2.0
  """

pub const too_few_nests = """
  P1,Peat,1 20.9 12.2 0.5
  P2,Peat,1 16.8 6.6 5.5 3.4 9.1
  P3,Peat,1 7.8 14.2
  P4,Peat,1 4.4 1.4 10.6 2.4
  """

pub const burnt_and_peat = """
  B1,Burnt,1 18.7 20.5 0.9
  B2,Burnt,1 3.5 10.2 0.5 8.6
  B3,Burnt,1 11.4 3.9
  P1,Peat,1 6.8 4.3 9.1 13.5 2.0
  P2,Peat,1 7.2 12.0 17.3 23.0 5.5 9.7 7.7 5.1 16.2
  P3,Peat,1 0.2 14.3 1.3 2.4
  P4,Peat,1 10.8 4.7 8.2 5.9 12.7 15.2 2.8 6.3 1.6 3.1
  """

pub const peat_and_ridge = """
  P1,Peat,1 18.0 8.3 5.2 4.7
  P2,Peat,1 15.3 0.7 2.4 22.7 3.3 7.8 4.2 9.5
  P3,Peat,1 19.9 6.2
  P4,Peat,1 10.9 0.2 10.2 12.4 2.9 5.7 11.6 6.7 7.2 1.5 3.8
  R1,Ridge,1 1.1 13.3
  R2,Ridge,1 14.2 16.5 8.9
  R3,Ridge,1 2.0
  """
