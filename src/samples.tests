// The surveys that tests use, written as notation.tests describes.
import ./notation { dealt, in_group }

// The peat's nests thin out with distance, and the hill has none.
pub fn peat_and_bare_hill(nest_count: Size = 0) -> Text {
  var written = ""
  for first, line in ["P1,Peat,1", "P2,Peat,1.5"] {
    written.add(" {line}")
    for at in first..nest_count by 2 { written.add(" {(at + at * at / 40) / 5}") }
  }

  "{written} H1,Hill,2 H2,Hill,1"
}

// Just enough nests for a curve, if the minimum is 20.
pub const two_dozen_nests = """
  0.4 1.1 1.7 2.3 3.0 3.6 4.2 4.9 5.5 6.2 7.0 7.7
  8.5 9.3 10.2 11.1 12.1 13.2 14.4 15.8 17.3 19.2 21.5 24.3
  """

pub const small_peat = dealt("Peat", 6, two_dozen_nests)
pub const one_line_of_peat = dealt("Peat", 1, two_dozen_nests)

pub const peat_earlier = """
  P1,Peat,1 14.5 0.8
  P2,Peat,1 1.9 0.4 8.2 5.3 6.5 15.8 4.4 1.3 9.6 3.3 22.4 21.2 7.3 19.4 15.3 20.2 10.1 3.7 8.9 2.8
  P3,Peat,1 6.9 1.8 7.8 14.9 1.6 12.7
  P4,Peat,1 4.0 11.2 0.9 18.6 16.3 8.4 3.2 5.1 11.7 7.1 3.9 16.8 6.3 5.5 5.0 12.0 5.9 10.4 4.8 2.3
    8.0 4.2 13.7 6.1 7.5 10.6 14.1 0.3
  P5,Peat,1 3.5 1.1 6.7 2.5
  P6,Peat,1 9.8 8.6 24.0 18.0 0.1 10.9 9.3 0.6 13.0 2.1 4.6 9.1
  P7,Peat,1
  P8,Peat,1 12.4 11.5 13.4 2.6 5.7 1.4 17.4 3.0
  """

pub const peat_now = """
  P1,Peat,1 18.0
  P2,Peat,1 8.3 5.2 4.7 15.3 0.7 2.4 22.7 3.3
  P3,Peat,1 7.8 4.2
  P4,Peat,1 9.5 19.9 6.2 10.9 0.2 10.2 12.4 2.9 5.7 11.6 6.7
  P5,Peat,1 7.2
  P6,Peat,1 1.5 3.8 1.1 13.3 14.2
  P7,Peat,1
  P8,Peat,1 16.5 8.9 2.0
  """

pub const too_few_nests = """
  P1,Peat,1 20.9 12.2 0.5
  P2,Peat,1 16.8 6.6 5.5 3.4 9.1
  P3,Peat,1 7.8 14.2
  P4,Peat,1 4.4 1.4 10.6 2.4
  """

pub const burnt_and_peat = """
  B1,Burnt,1 18.7 20.5 0.9
  B2,Burnt,1 3.5 10.2 0.5 8.6
  B3,Burnt,1 11.4 3.9
  P1,Peat,1 6.8 4.3 9.1 13.5 2.0
  P2,Peat,1 7.2 12.0 17.3 23.0 5.5 9.7 7.7 5.1 16.2
  P3,Peat,1 0.2 14.3 1.3 2.4
  P4,Peat,1 10.8 4.7 8.2 5.9 12.7 15.2 2.8 6.3 1.6 3.1
  """

pub const peat_and_ridge = """
  P1,Peat,1 18.0 8.3 5.2 4.7
  P2,Peat,1 15.3 0.7 2.4 22.7 3.3 7.8 4.2 9.5
  P3,Peat,1 19.9 6.2
  P4,Peat,1 10.9 0.2 10.2 12.4 2.9 5.7 11.6 6.7 7.2 1.5 3.8
  R1,Ridge,1 1.1 13.3
  R2,Ridge,1 14.2 16.5 8.9
  R3,Ridge,1 2.0
  """

pub const six_lines = """
  P1,Peat,1 14.3 0.9 4.0 0.5 20.1 10.8 1.9 3.3 6.3 21.6 9.8
  P2,Peat,1 7.5 18.8 8.0 15.1 8.8 3.7 1.2 6.7 17.7
  P3,Peat,0.8 23.7 5.2 8.4 11.8 7.1 13.7
  P4,Peat,2
  P5,Peat,1 4.4 10.3 15.9 0.2 5.5 2.3 4.8 9.3 12.4 11.3 13.0 2.6 5.9 1.6
  P6,Peat,1.4 16.7 3.0
  """

pub const three_lines_kept = """
  p1,PEAT,1.5 12.5 17.0 4.8 4.4 11.5 0.6 2.2 20.4 9.2 5.8 3.9 7.9 7.4
  P2,PEAT,1 0.2 3.1 10.7
  P3,PEAT,0.8 2.6 5.3 9.9 6.3 6.8 1.4 3.5
  P7,PEAT,2
  P8,PEAT,1.2 1.0 13.6 15.1 8.5 1.8
  """

pub const hill_and_peat = """
  H1,Hill,1 3.0 12.6 0.7
  H2,Hill,1 7.5
  H3,Hill,1 22.6 7.3 11.8 15.8
  H4,Hill,1 6.2 3.2
  H5,Hill,1 7.9 3.7 21.5
  H6,Hill,1 1.6
  P1,Peat,1 13.6 12.1 24.1 6.0
  P2,Peat,1 0.8 10.3 4.0 6.4 9.4 6.8 8.7 8.5 2.5 19.7 5.9 4.8 1.5 16.2 13.9 20.5 3.3 1.1 6.9 1.8
  P3,Peat,1 1.0 15.0 16.7 14.6 2.9 13.2
  P4,Peat,1 11.0 10.5 8.9 3.5 9.1 5.7 5.0 4.5 17.2 2.2 5.3 19.0 7.7 4.3 12.9 7.1 3.8 9.8 17.8 0.2
    12.3 0.4 15.4 6.6 2.1 4.6 5.5 18.4
  P5,Peat,1 0.1 9.6 8.3 0.5
  P6,Peat,1 11.3 1.9 4.2 8.1 10.8 10.0 11.5 2.4 5.2 1.3 14.3 2.7
  """

pub const peat_and_hill = """
  P1,Peat,1 7.0
  P2,Peat,1 4.3 19.2 3.4 6.8 12.3 0.4 0.8 3.0
  P3,Peat,1 15.5 9.6
  P4,Peat,1 22.3 4.1 5.7 4.7 1.9 3.6 16.0 1.0 0.6 10.4 10.7
  P5,Peat,1 14.1
  P6,Peat,1 7.9 1.7 20.0 7.7 5.5
  H1,Hill,1 3.9 1.4 2.1 8.4 5.9 11.0 12.0 6.4 8.6
  H2,Hill,1 13.0 2.4 13.3
  H3,Hill,1 11.6 6.6 8.1 17.1 9.1 18.4 3.8 1.2 7.2 2.6 9.4 23.9
  H4,Hill,1 5.3 8.9 0.1 10.2 16.5 7.4
  H5,Hill,1 5.1 4.5 11.3 17.7 0.3 14.6 2.3 4.9 9.9 13.7
  H6,Hill,1 12.6 15.0 2.8 6.1 1.5 21.1 3.2
  """

pub const before_fire = """
  P1,Peat,1 14.6 0.7 1.9 0.4 8.1
  P2,Peat,1 5.3 6.4 15.8 4.4 1.2 9.4 3.3 12.4 21.3
  P3,Peat,1 7.2 19.4 24.0 20.3
  P4,Peat,1 9.9 3.6 8.7 2.8 6.8 1.8 7.6 15.0 1.6 15.4
  B1,Burnt,1 4.0 11.0 0.9 11.5 16.3
  B2,Burnt,1 8.3 3.1 5.1 11.8 7.0 3.8 22.5
  B3,Burnt,1 6.2 5.5 4.9 17.4
  B4,Burnt,1 5.8 10.2 4.7 2.3 7.9 4.2
  B5,Burnt,1 13.8 18.7 7.4 10.4 14.2 0.2 3.5 13.4
  B6,Burnt,1 1.1 6.6 2.4 9.7 8.5
  R1,Regrown,1
  R2,Regrown,1
  R3,Regrown,1
  E1,Empty,1
  E2,Empty,1
  S1,Single,1 6.0 18.0 0.1 10.7 9.2 0.6 12.8 2.1 4.5
  S2,Single,1 9.0 12.1 11.2 13.1 2.6 5.6 1.4 16.9 2.9
  """

pub const after_fire = """
  P1,Peat,1 14.7 19.6 5.8 5.2
  P2,Peat,1 13.6 0.7 2.7 22.5 10.9 6.9 4.7 9.5
  P3,Peat,1 8.8 0.2
  P4,Peat,1 3.7 12.7 3.2 6.3 11.8 7.5 8.1 1.7 4.2 1.2 16.0
  B1,Burnt,1
  B2,Burnt,1
  B3,Burnt,1
  B4,Burnt,1
  B5,Burnt,1
  B6,Burnt,1
  R1,Regrown,1 17.6
  R2,Regrown,1
  R3,Regrown,1 10.2
  E1,Empty,1
  E2,Empty,1
  S1,Single,1 2.2
  """

pub const long_lines_earlier = """
  P1,Peat,5 10.9 7.7 3.8 10.0 4.3 14.4 1.5 7.2 7.9 7.5 6.9 2.2 0.7 1.2 1.0 1.8 1.1 17.7 6.4 0.6 5.2
    12.2 1.3 11.5 15.8 10.2 10.7 1.9 18.0 16.8 2.9 8.2 10.3 0.3 14.0 5.7 2.8 13.9 2.7 2.5 6.0 8.1
    2.7 0.9 9.0 2.5 19.1 12.3 4.8 6.8 5.5 6.4 10.1 13.7 9.9 19.5 3.5 12.8 4.5 2.1 0.8 2.3 2.4 8.8
    4.1 13.4 3.6 15.2 7.4 22.4 5.4 3.3 16.3 9.4 24.3 15.6 3.0 5.0 2.9 10.6 9.2 16.0 8.7 4.7 11.4 0.1
    1.9 4.3 8.5 1.4 5.7 7.4 11.8 11.0 5.4 6.3 2.6 23.2 4.0 0.2
  P2,Peat,5 6.5 4.2 11.9 3.4 4.5 1.3 19.9 0.9 21.6 5.8 12.1 0.7 12.6 6.6 6.0 17.1 6.2 12.9 4.8 3.1
    1.5 14.2 18.3 3.4 7.3 6.7 2.1 9.1 0.6 7.1 13.2 9.6 4.9 5.3 3.2 9.8 13.5 9.7 5.9 21.0 5.1 3.1 1.7
    11.3 7.6 14.6 5.1 8.6 16.5 15.4 6.1 4.0 11.2 20.4 8.1 3.8 10.5 14.8 7.8 3.7 18.7 0.2 10.8 0.4
    0.4 17.4 5.6 1.7 12.5 3.9 4.6 8.3 0.0 13.1 8.0 7.0 0.5 9.3 1.6 3.6 6.9 15.0 8.9 8.4 9.5 2.0 4.4
    1.1 11.7 2.3
  P3,Peat,0.01
  P4,Peat,0.01
  P5,Peat,0.01
  P6,Peat,0.01
  P7,Peat,0.01
  P8,Peat,0.01
  P9,Peat,0.01
  P10,Peat,0.01
  """

pub const long_lines_now = """
  P1,Peat,5 24.0 3.9 9.6 4.2 5.2 0.4 4.6 20.6 4.4 3.7 11.1 1.4 19.1 9.3 2.1 8.1 0.7 1.6 2.4 4.0 2.0
    16.3 13.6 8.8 12.7 2.2 0.9 9.9 9.7 15.3 5.3 8.7 11.7 4.7 3.4 1.0 0.6 6.5 8.0 0.5 11.3 3.6 9.1
    1.1 6.2 15.0 5.4 4.8 7.0 3.0 13.1 13.4 2.5 21.4 3.1 7.1 1.8 1.9 7.3 6.8 22.5 10.1 18.6 10.2 4.3
    18.0 7.7 2.3 14.7 5.5
  P2,Peat,5 10.6 3.8 6.1 9.0 8.4 4.5 11.5 7.6 17.6 5.9 2.8 7.2 12.3 5.6 2.7 15.6 0.1 7.5 16.0 10.7
    0.2 14.1 4.1 1.3 8.3 2.9 10.9 3.5 16.7 10.4 0.0 12.1 17.1 8.5 5.8 5.1 13.9 0.3 6.6 1.2 2.6 12.5
    5.0 9.4 6.3 6.0 19.8 6.7 1.5 3.2 0.8 11.9 12.9 14.4 7.9 1.7
  P3,Peat,0.01
  P4,Peat,0.01
  P5,Peat,0.01
  P6,Peat,0.01
  P7,Peat,0.01
  P8,Peat,0.01
  P9,Peat,0.01
  P10,Peat,0.01
  """

pub const unequal_lines = """
  P1,Peat,10 0.7 2.6 18.3 10.7 1.5 7.7 3.5 3.2 7.0 4.4 13.5 6.0 9.3 11.7 8.5 17.0 5.0 6.3 8.1 2.9
    1.0 5.3 15.9 22.7 4.1 6.6 0.1 14.2 11.2 5.7 12.2 20.0 0.4 15.0 1.8 3.8 7.4 9.7 8.9 10.2 2.1 4.7
    1.2 12.8 2.4
  P2,Peat,0.01
  P3,Peat,0.01
  P4,Peat,0.01
  P5,Peat,0.01
  P6,Peat,0.01
  P7,Peat,0.01
  P8,Peat,0.01
  P9,Peat,0.01
  S1,Swamp,1 16.6 7.8 5.1 4.6 12.8 0.6 2.4
  S2,Swamp,3.7 21.8 3.3 10.3 4.2 18.6 8.3 6.1 0.2 9.6 11.9 2.8 5.6 11.1 6.6 7.2 1.5 3.7 1.1 13.9
    15.1 9.0 1.9
  H1,Hill,1 16.6 7.8 5.1 4.6 12.8 0.6 2.4
  H2,Hill,3.8 21.8 3.3 10.3 4.2 18.6 8.3 6.1 0.2 9.6 11.9 2.8 5.6 11.1 6.6 7.2 1.5 3.7 1.1 13.9 15.1
    9.0 1.9
  R1,Ridge,4 5.5 13.1 21.4 14.4 18.0 2.8 15.9 7.3 9.4 4.9 6.0 10.2 0.2 3.8
  R2,Ridge,0.5 0.7 3.3
  R3,Ridge,1 6.6 12.0 7.9 8.6 1.7
  R4,Ridge,0.5 4.3
  R5,Ridge,0.5 1.2 11.0 2.2
  """

pub const open_forest = """
  O1,Open,1 16.4 15.1 1.5 4.8 6.8 20.7 6.2 5.8 17.6 13.2 19.6 21.4 22.0 11.0 10.0 19.5 15.5 9.0 18.1
    7.0 22.1 23.3 19.8 0.3 1.8 14.6 18.9 10.6 1.2 23.6
  O2,Open,1 3.4 14.4 14.8 11.1 2.4 1.9 2.5 13.2 4.6 10.1 17.2 14.4 0.7 11.8 9.9 24.7 5.2 9.1 18.4
    1.7 18.0 6.3 7.1 5.6 4.5 2.1 9.6 21.5 4.2 2.2
  O3,Open,1 5.9 0.6 14.1 8.3 13.9 4.9 0.6 17.5 0.4 14.0 1.0 2.3 20.8 19.9 20.2 4.4 9.3 10.5 10.4 5.0
    5.3 4.0 4.8 6.0 4.1 3.2 3.8 3.4 15.5 9.5
  O4,Open,1 8.6 3.0 13.6 17.0 0.1 3.3 16.8 1.6 8.8 10.3 12.9 21.1 15.2 1.4 6.1 3.2 12.4 2.9 2.3 8.4
    12.6 24.1 13.8 13.8 5.4 15.9 2.2 9.8 4.9 2.0
  O5,Open,1 16.0 7.7 7.4 4.0 24.5 1.2 12.8 1.0 4.4 9.7 2.8 1.7 11.3 3.8 4.3 19.3 7.0 21.0 1.3 1.1
    23.8 3.9 10.2 1.4 2.8 11.2 2.7 12.3 13.3 11.4
  O6,Open,1 5.1 12.0 8.5 0.0 11.7 20.0 5.5 7.6 6.4 16.2 13.4 8.8 9.0 22.4 7.6 20.4 6.6 21.7 8.9 8.1
    2.0 17.9 5.9 22.3 9.7 12.0 10.7 24.9 21.8 5.4
  O7,Open,1 9.2 5.3 8.1 16.5 3.5 14.9 8.6 18.8 0.2 3.5 17.7 12.5 2.6 10.5 13.7 19.2 18.6 9.9 11.6
    4.7 19.0 7.4 0.4 12.1 7.7 5.7 17.1 8.2 2.5 22.6
  O8,Open,1 1.6 24.3 10.7 19.4 1.3 18.7 12.2 11.0 13.0 11.5 8.7 5.6 2.6 10.8 6.4 6.3 13.5 18.3 3.7
    7.5 0.5 14.7 16.6 6.1 17.3 20.6 7.8 15.4 9.4 4.3
  O9,Open,1 4.6 23.1 10.9 16.1 14.2 7.9 6.6 16.7 7.9 11.7 22.9 11.9 15.7 5.1 12.4 3.7 9.5 5.8 3.1
    14.3 21.2 9.2 16.3 6.8 7.2 11.3 7.3 24.0 15.3 6.9
  O10,Open,1 20.3 22.8 14.5 6.7 12.8 0.3 0.8 0.7 0.9 10.2 3.1 7.2 8.4 15.6 0.1 15.0 13.1 0.9 17.8
    2.9 6.5 12.7 16.9 15.8 18.2 3.6 8.0 1.9 23.4 4.1
  """

pub const hill_of_sixty = """
  H1,Hill,1 3.5 15.8 3.1 1.2 0.3 0.7
  H2,Hill,1 2.4 6.5 7.5 2.9 12.2 3.4
  H3,Hill,1 2.5 1.3 0.4 1.5 4.0 5.3
  H4,Hill,1 2.0 5.0 9.2 9.6 5.9 7.0
  H5,Hill,1 4.8 2.8 1.6 8.5 13.4 4.6
  H6,Hill,1 5.7 4.4 6.3 2.7 6.8 1.8
  H7,Hill,1 2.2 8.1 0.1 5.5 3.7 7.3
  H8,Hill,1 0.2 11.4 0.8 1.7 3.2 6.1
  H9,Hill,1 4.1 3.8 10.7 4.3 0.9 2.1
  H10,Hill,1 0.6 7.8 8.8 10.1 5.1 1.1
  """

pub const hill_of_fifty_nine = """
  H1,Hill,1 3.4 15.8 3.0 1.2 0.3 0.7
  H2,Hill,1 5.8 6.5 3.1 6.0 10.1 13.4
  H3,Hill,1 2.4 1.3 0.4 1.5 2.6 2.0
  H4,Hill,1 4.9 11.3 9.6 3.6 7.0 4.7
  H5,Hill,1 2.8 1.6 4.0 5.1 4.5 7.8
  H6,Hill,1 5.4 7.5 2.7 6.7 1.9 2.3
  H7,Hill,1 8.4 0.1 5.6 3.7 7.2 0.2
  H8,Hill,1 8.8 0.8 1.7 3.3 6.3 4.2
  H9,Hill,1 3.9 12.2 4.4 1.0 2.1 0.6
  H10,Hill,1 8.1 9.2 10.6 5.3 1.1
  """

pub const open_peat = """
  P1,Peat,1 9.4 0.9 4.3 0.5 19.9 14.8 2.0 3.5 6.7
  P2,Peat,1 12.7 16.5 8.0 21.5 8.4 11.5 8.9 3.9 15.6 7.1 17.5 23.6 5.4 10.9
  P3,Peat,1 7.5 5.0 4.6 0.2 5.8 1.3
  P4,Peat,1 2.4 10.4 9.9 13.4 12.1 14.0 2.7 6.2 1.6 18.6 3.1
  """

// One can see a little farther here than in `open_peat`.
pub const clear_peat = """
  P1,Peat,1 11.3 1.1 5.2 0.7 21.8 17.2 2.4 4.2 8.1
  P2,Peat,1 15.0 18.8 9.6 23.0 10.1 13.6 10.7 4.7 18.0 8.6 19.7 24.3 6.6 13.0
  P3,Peat,1 9.1 6.1 5.6 0.2 7.1 1.5
  P4,Peat,1 2.9 12.4 11.8 15.7 14.3 16.4 3.3 7.6 2.0 20.7 3.8
  """

pub const swamp = """
  S1,Swamp,1 13.2 15.1 4.7 4.2 11.9
  S2,Swamp,1 0.6 2.1 18.5 9.2 5.6 3.8 7.8 7.2 0.2
  S3,Swamp,1 3.0 10.9 2.5 5.1
  S4,Swamp,1 10.0 6.1 6.7 1.4 3.4 1.0 8.5 1.7
  """

pub const ridge = """
  R1,Ridge,1 6.3 9.3
  R2,Ridge,1 18.8 1.2 13.0
  R3,Ridge,1 3.7
  """

pub const hill_of_nine = """
  H1,Hill,1 6.0 7.6 9.7
  H2,Hill,1
  H3,Hill,1 4.7 3.6 0.5 13.4
  H4,Hill,1 1.5 2.5
  """

pub const thick_hill = """
  P1,Peat,1 19.6 9.1 12.1 6.3 1.1 4.0 0.6 22.5 2.6 15.2 23.8 21.8 5.8 4.8 23.1 4.5 5.6 1.3 0.8
  P2,Peat,1 7.7 12.7 10.2 2.3 10.5 16.0 9.3 5.3 7.4 2.8 1.8 13.8 18.6 14.1 15.6 8.5 11.1 20.7 3.3
    16.8 17.2 8.8 10.8 11.4
  P3,Peat,1 14.5 18.1 5.0 1.6 9.6 3.5 12.4 24.6 7.1 11.8 0.1 13.4 20.1
  P4,Peat,1 9.9 6.9 6.1 14.8 21.2 0.4 7.9 3.0 6.6 13.1 17.7 16.4 19.1 3.8 8.2 2.1 4.3
  S1,Swamp,1,Thick 2.9 8.3 1.9 0.5 12.5 7.1 3.1 0.8 3.4 0.7 0.4 6.2 1.6 18.0 4.3
  S2,Swamp,1,Thick 5.4 4.8 1.5 4.1 6.8 3.6 1.8 10.0 7.8 2.4 7.5 5.6 15.3 16.4 6.0 3.8 13.7 10.8 9.4
    8.5 5.8
  S3,Swamp,1,Thick 12.0 8.8 11.2 3.2 10.4 6.4 2.3 20.8 13.1 8.0 0.1
  S4,Swamp,1,Thick 6.6 4.5 11.6 0.2 14.4 1.0 2.1 9.7 3.9 7.3 5.0 4.6 9.1 5.2 1.2 2.6 1.3 2.7
  H1,Hill,1,Thick 5.7 2.7 12.1 15.4 5.0 0.2
  H2,Hill,1,Thick
  H3,Hill,1,Thick 10.4 9.1 1.7 3.3 6.4 8.0 7.2 3.8
  H4,Hill,1,Thick 0.7 4.4 1.2 2.2
  """

pub const farther_hill = """
  P1,Peat,1 10.4 1.0 4.8 0.6 21.1 16.2 2.2 3.9 7.4
  P2,Peat,1 14.0 17.9 8.9 22.4 9.4 12.7 9.9 4.3 17.0 7.9 18.8 24.1 6.1 12.1
  P3,Peat,1 8.4 5.6 5.2 0.2 6.5 1.4
  P4,Peat,1 2.7 11.5 11.0 14.7 13.3 15.4 3.1 7.0 1.8 19.9 3.5
  S1,Swamp,1,Thick 14.2 6.2 0.6 10.0 5.2 8.3 6.6 4.6
  S2,Swamp,1,Thick 12.7 2.6 2.9 4.9 1.3 0.4 2.4 11.6 17.2 9.4 5.9 3.4
  S3,Swamp,1,Thick 7.8 0.1 8.8 0.9 1.6 7.4
  S4,Swamp,1,Thick 3.1 5.5 4.0 3.7 7.0 10.7 1.8 4.3 1.1 2.1
  H1,Hill,1,Thick 12.1 22.8 0.7
  H2,Hill,1,Thick 14.2
  H3,Hill,1,Thick 8.5 10.2 5.3 19.3 6.8
  H4,Hill,1,Thick 2.2 16.5 3.7
  """

pub const sparse_pair = """
  {clear_peat}
  H1,Hill,1 5.8 8.4 14.0
  H2,Hill,1,thick
  H3,Hill,1 7.0 4.7 2.9 0.4 3.8
  H4,Hill,1,THICK 1.2 10.4 2.0
  S1,Scrub,1 7.5 16.4 0.4 12.5 4.5
  S2,Scrub,1 2.7 5.4
  S3,Scrub,1,Thick 6.4 10.4 3.6 1.2 8.8 1.9
  {ridge}
  """

pub const two_groups = """
  {hill_of_nine}
  {in_group("Open", clear_peat)}
  B1,Burnt,1,Open 8.1 11.8
  B2,Burnt,1,Open 21.4 1.6 16.0
  B3,Burnt,1,Open 4.8
  {in_group("Thick", swamp)}
  E1,Empty,1,Thick
  E2,Empty,1,Thick
  E3,Empty,1,Thick
  H5,Hill,1,Thick
  """

pub const hill_now = """
  {clear_peat}
  {in_group("Thick", swamp)}
  H1,Hill,1,Thick 10.7
  H2,Hill,1,Thick
  H3,Hill,1,Thick 1.1 6.2
  H4,Hill,1,Thick 3.4
  """

pub const hill_earlier = """
  P1,Peat,1 16.3 1.0 4.7 0.6 21.6 12.4 2.2 3.9 7.4 22.8
  P2,Peat,1 11.3 8.8 20.5 9.3 17.0 10.3 4.3 1.4 7.8 19.5 24.2 6.0 9.8
  P3,Peat,1 13.6 8.3 15.5 5.2 11.9 17.8 0.2
  P4,Peat,1 6.5 2.6 5.6 10.8 14.2 13.0 14.9 3.1 6.9 1.8 18.6 3.5
  S1,Swamp,1 12.5 17.0 4.8 4.4 11.5 0.6
  S2,Swamp,1 2.2 20.4 9.2 5.8 3.9 7.9 7.4 0.2 3.1
  S3,Swamp,1 10.7 2.6 5.3
  S4,Swamp,1 9.9 6.3 6.8 1.4 3.5 1.0 13.6 15.1 8.5 1.8
  H1,Hill,1 6.8 3.0 14.0 17.6 5.4 0.3
  H2,Hill,1 12.0 0.8
  H3,Hill,1 10.6 3.5 6.1 8.5 9.4 7.6 4.1
  H4,Hill,1 1.9 4.7 1.3 2.4
  """

pub const unburnt_open = """
  O1,Open,1 24.8 13.4 3.0 15.4 10.9 6.3 0.7 13.0 5.8 1.5 2.1 16.6 3.3 12.8 22.6 11.4 11.8 8.1 16.4
    1.4 13.6 23.4 16.9 16.1 6.0 5.5 19.4 7.7 2.4
  O2,Open,1 5.0 3.6 1.0 14.1 0.8 5.3 12.0 1.7 19.1 6.6 21.8 4.6 10.5 23.8 3.8 7.9 4.7 17.4 9.3 2.9
    10.1 6.4 10.3 13.2 22.2 6.9 9.6 3.2 7.2 1.1 2.7 17.7 7.1 15.0
  O3,Open,1 3.5 18.8 8.2 14.5 5.6 9.1 12.4 24.3 6.8 15.7 11.3 21.4 8.7 4.2 10.7 14.3 8.4 4.1 19.7
    0.2 11.1 20.1 14.7 0.4 18.2 6.1
  O4,Open,1 2.0 12.2 4.4 15.9 5.2 20.7 15.2 0.1 21.1 12.6 8.6 7.6 0.5 9.8 1.8 3.9 18.0 7.4 13.9 9.4
    8.9 23.0 10.0 2.3 4.9 1.3 17.2 18.5 20.4 11.6 2.6
  """

pub const thick_swamp = """
  S1,Swamp,1 10.0 11.4 3.5 3.2 9.0
  S2,Swamp,1 0.4 1.6 14.0 6.9 4.2 2.9 5.9 5.4 0.1
  S3,Swamp,1 2.2 8.2 1.9 3.9
  S4,Swamp,1 7.5 4.6 5.0 1.0 2.5 0.7 6.4 1.3
  """

pub const unburnt_hill = """
  H1,Hill,1 4.9 2.4 10.4 13.2 4.3
  H2,Hill,1 0.2 8.9 7.8
  H3,Hill,1 1.5 2.8 5.5 6.9 6.1 3.3
  H4,Hill,1 0.6 3.8 1.0 1.9
  """

pub const burnt_now = """
  B1,Burnt,1 19.3
  B2,Burnt,1 2.2 12.1
  B3,Burnt,1
  B4,Burnt,1 6.8
  """

pub const burnt_earlier = """
  B1,Burnt,1 20.5 21.6 1.2 4.5 12.6 0.7 10.8 13.9 5.0
  B2,Burnt,1 8.5 5.5 11.4 16.1 2.6 9.1 14.6 19.5 24.2 7.0 12.0 9.6
  B3,Burnt,1 6.5 18.6 0.2 16.9 1.6 3.0 13.2
  B4,Burnt,1 6.0 10.2 7.5 15.3 17.7 3.5 8.0 2.1 22.9 4.0
  """

pub const mistyped_group = """
  {open_peat}
  L1,Lowland,1,Dry 16.1 18.2 5.8 5.2 14.6
  L2,Lowland,1,Dry 0.7 2.6 21.5 11.3 6.9 4.7 9.6 8.9 0.2
  L3,Lowland,1,Dry 3.6 13.3 3.1 6.4
  L4,Lowland,1,Dry 12.2 7.6 8.2 1.7 4.2 1.2 10.4 2.2
  H1,Hill,1,Dri 8.5 10.7 13.5
  H2,Hill,1,Dri
  H3,Hill,1,Dri 6.6 5.0 0.7 18.3
  H4,Hill,1,Dri 2.1 3.5
  S1,Scrub,1,Dry 5.4 8.0
  S2,Scrub,1,Dry 16.7 1.0 11.3
  S3,Scrub,1,Dry 3.1
  R1,Ridge,1 7.7 19.4
  R2,Ridge,1 14.0 5.3
  R3,Ridge,1 1.0 10.5 3.1
  """

// Nests are about as easy to see for some metres, and then far harder.
pub const shouldered_peat = """
  P1,Peat,1 19.2 6.3 1.6 7.1 5.3 3.2 0.3 6.2 3.0 0.8 1.1 7.6 1.7 6.1 11.5 5.5 5.7 4.1 7.5
  P2,Peat,1 0.7 6.4 12.9 7.7 7.4 3.1 2.8 8.9 3.9 1.3 2.6 1.9 0.5 6.6 0.4 2.7 5.8 0.9 8.8 3.4 10.7
    2.4 5.1 13.9 2.0 4.0 2.4 7.9 4.6
  P3,Peat,1 1.5 5.0 3.3 5.1 6.2 11.1 3.5 4.8 1.7 3.7 0.6 1.4
  P4,Peat,1 8.0 3.6 6.9 1.8 8.6 4.1 6.7 2.9 4.5 5.9 15.6 3.4 7.2 5.5 10.3 4.4 2.2 5.2 6.7 4.2 2.1
    9.1 0.1 5.4
  P5,Peat,1 9.3 6.8 0.2 8.3 3.1 1.0 5.8 2.3 7.3 2.7 9.8 7.0 0.0 10.0 6.0
  P6,Peat,1 4.3 3.8 0.3 4.8 1.0 2.1 8.2 3.8 6.5 4.7 4.5 12.1 4.9 1.2 2.5 0.7 7.8 8.4 9.5 5.6 1.4
  """

// Many distances were written down as 0.
pub const heaped_peat = """
  P1,Peat,1 17.4 0 9.7 5.1 0 10.1 4.4 0 8.9 0 7.0
  P2,Peat,1 21.9 12.4 0 5.4 14.4 15.2 4.9 10.9 10.5 0 19.1 7.9 4.6 5.9 6.2 8.6 0 8.3 0
  P3,Peat,1 4.1 0 0 13.0 0 6.4 11.9 0
  P4,Peat,1 13.6 0 0 5.6 11.4 7.3 6.7 7.6 0 0 0 16.2 9.3 0
  """

pub const patchy_peat_earlier = """
  P1,Peat,1 3.2 14.9 0.4 11.1 1.9
  P2,Peat,1 11.8 3.1 14.0 7.6 14.4 0.7 6.3 2.7 18.1 20.1 3.9 1.7 5.0 4.3 0.9 17.3 8.7 10.0 7.0 7.8
    1.6
  P3,Peat,1 21.5 7.2 5.2
  P4,Peat,1 3.6 1.2 3.8 6.1 5.4 12.8 9.5 5.8 10.5 12.1 2.2 16.0 10.8 6.0 7.4 8.3 9.7 0.2 3.4 1.1 6.5
    2.4 8.5 23.5 4.8 8.0 0.1 9.2 15.4 6.7
  P5,Peat,1 4.6 4.1 10.3 16.6 0.6 13.2 2.1 4.5 9.0
  P6,Peat,1 12.4 11.4 13.6 2.6 5.6 1.4 19.0 2.9
  """

pub const patchy_peat_now = """
  P1,Peat,1 16.8 7.7
  P2,Peat,1 4.8 4.3 14.2 0.6 2.2 21.9 3.0 7.2 3.9
  P3,Peat,1 8.8
  P4,Peat,1 18.8 5.7 10.0 0.2 9.4 11.5 2.6 5.2 10.7 6.2 6.6 1.4
  P5,Peat,1 3.5 1.0 12.3 13.2
  P6,Peat,1 15.4 8.2 1.8
  """
