// Surveys whose lines files have a column of groups, written as in resurveys.tests.
import ./resurveys

pub fn lines_csv(survey: Str) -> Text {
  resurveys.lines_csv(survey).replace("length_km", "length_km,curve_group")
}

// The same survey as resurveys.tests would write it, with no column of groups.
pub fn without_groups(survey: Str) -> Text {
  survey.words().map(word => word.cut_last(',').0).join(" ")
}

pub const thick_hill = """
  P1,Peat,1, 19.6 9.1 12.1 6.3 1.1 4.0 0.6 22.5 2.6 15.2 23.8 21.8 5.8 4.8 23.1 4.5 5.6 1.3 0.8
  P2,Peat,1, 7.7 12.7 10.2 2.3 10.5 16.0 9.3 5.3 7.4 2.8 1.8 13.8 18.6 14.1 15.6 8.5 11.1 20.7 3.3
    16.8 17.2 8.8 10.8 11.4
  P3,Peat,1, 14.5 18.1 5.0 1.6 9.6 3.5 12.4 24.6 7.1 11.8 0.1 13.4 20.1
  P4,Peat,1, 9.9 6.9 6.1 14.8 21.2 0.4 7.9 3.0 6.6 13.1 17.7 16.4 19.1 3.8 8.2 2.1 4.3
  S1,Swamp,1,Thick 2.9 8.3 1.9 0.5 12.5 7.1 3.1 0.8 3.4 0.7 0.4 6.2 1.6 18.0 4.3
  S2,Swamp,1,Thick 5.4 4.8 1.5 4.1 6.8 3.6 1.8 10.0 7.8 2.4 7.5 5.6 15.3 16.4 6.0 3.8 13.7 10.8 9.4
    8.5 5.8
  S3,Swamp,1,Thick 12.0 8.8 11.2 3.2 10.4 6.4 2.3 20.8 13.1 8.0 0.1
  S4,Swamp,1,Thick 6.6 4.5 11.6 0.2 14.4 1.0 2.1 9.7 3.9 7.3 5.0 4.6 9.1 5.2 1.2 2.6 1.3 2.7
  H1,Hill,1,Thick 5.7 2.7 12.1 15.4 5.0 0.2
  H2,Hill,1,Thick
  H3,Hill,1,Thick 10.4 9.1 1.7 3.3 6.4 8.0 7.2 3.8
  H4,Hill,1,Thick 0.7 4.4 1.2 2.2
  """

pub const farther_hill = """
  P1,Peat,1, 10.4 1.0 4.8 0.6 21.1 16.2 2.2 3.9 7.4
  P2,Peat,1, 14.0 17.9 8.9 22.4 9.4 12.7 9.9 4.3 17.0 7.9 18.8 24.1 6.1 12.1
  P3,Peat,1, 8.4 5.6 5.2 0.2 6.5 1.4
  P4,Peat,1, 2.7 11.5 11.0 14.7 13.3 15.4 3.1 7.0 1.8 19.9 3.5
  S1,Swamp,1,Thick 14.2 6.2 0.6 10.0 5.2 8.3 6.6 4.6
  S2,Swamp,1,Thick 12.7 2.6 2.9 4.9 1.3 0.4 2.4 11.6 17.2 9.4 5.9 3.4
  S3,Swamp,1,Thick 7.8 0.1 8.8 0.9 1.6 7.4
  S4,Swamp,1,Thick 3.1 5.5 4.0 3.7 7.0 10.7 1.8 4.3 1.1 2.1
  H1,Hill,1,Thick 12.1 22.8 0.7
  H2,Hill,1,Thick 14.2
  H3,Hill,1,Thick 8.5 10.2 5.3 19.3 6.8
  H4,Hill,1,Thick 2.2 16.5 3.7
  """

pub const sparse_pair = """
  P1,Peat,1, 11.3 1.1 5.2 0.7 21.8 17.2 2.4 4.2 8.1
  P2,Peat,1, 15.0 18.8 9.6 23.0 10.1 13.6 10.7 4.7 18.0 8.6 19.7 24.3 6.6 13.0
  P3,Peat,1, 9.1 6.1 5.6 0.2 7.1 1.5
  P4,Peat,1, 2.9 12.4 11.8 15.7 14.3 16.4 3.3 7.6 2.0 20.7 3.8
  H1,Hill,1, 5.8 8.4 14.0
  H2,Hill,1,thick
  H3,Hill,1, 7.0 4.7 2.9 0.4 3.8
  H4,Hill,1,THICK 1.2 10.4 2.0
  S1,Scrub,1, 7.5 16.4 0.4 12.5 4.5
  S2,Scrub,1, 2.7 5.4
  S3,Scrub,1,Thick 6.4 10.4 3.6 1.2 8.8 1.9
  R1,Ridge,1, 6.3 9.3
  R2,Ridge,1, 18.8 1.2 13.0
  R3,Ridge,1, 3.7
  """

pub const two_groups = """
  H1,Hill,1, 6.0 7.6 9.7
  H2,Hill,1,
  H3,Hill,1, 4.7 3.6 0.5 13.4
  H4,Hill,1, 1.5 2.5
  P1,Peat,1,Open 11.3 1.1 5.2 0.7 21.8 17.2 2.4 4.2 8.1
  P2,Peat,1,Open 15.0 18.8 9.6 23.0 10.1 13.6 10.7 4.7 18.0 8.6 19.7 24.3 6.6 13.0
  P3,Peat,1,Open 9.1 6.1 5.6 0.2 7.1 1.5
  P4,Peat,1,Open 2.9 12.4 11.8 15.7 14.3 16.4 3.3 7.6 2.0 20.7 3.8
  B1,Burnt,1,Open 8.1 11.8
  B2,Burnt,1,Open 21.4 1.6 16.0
  B3,Burnt,1,Open 4.8
  S1,Swamp,1,Thick 13.2 15.1 4.7 4.2 11.9
  S2,Swamp,1,Thick 0.6 2.1 18.5 9.2 5.6 3.8 7.8 7.2 0.2
  S3,Swamp,1,Thick 3.0 10.9 2.5 5.1
  S4,Swamp,1,Thick 10.0 6.1 6.7 1.4 3.4 1.0 8.5 1.7
  E1,Empty,1,Thick
  E2,Empty,1,Thick
  E3,Empty,1,Thick
  H5,Hill,1,Thick
  """

pub const unused_groups = """
  P1,Peat,1,Open 11.3 1.1 5.2 0.7 21.8 17.2 2.4 4.2 8.1
  P2,Peat,1,Open 15.0 18.8 9.6 23.0 10.1 13.6 10.7 4.7 18.0 8.6 19.7 24.3 6.6 13.0
  P3,Peat,1,Open 9.1 6.1 5.6 0.2 7.1 1.5
  P4,Peat,1,Open 2.9 12.4 11.8 15.7 14.3 16.4 3.3 7.6 2.0 20.7 3.8
  S1,Swamp,1,Thick 13.2 15.1 4.7 4.2 11.9
  S2,Swamp,1,Thick 0.6 2.1 18.5 9.2 5.6 3.8 7.8 7.2 0.2
  S3,Swamp,1,Thick 3.0 10.9 2.5 5.1
  S4,Swamp,1,Thick 10.0 6.1 6.7 1.4 3.4 1.0 8.5 1.7
  R1,Ridge,1, 6.3 9.3
  R2,Ridge,1, 18.8 1.2 13.0
  R3,Ridge,1, 3.7
  """

pub const hill_now = """
  P1,Peat,1, 11.3 1.1 5.2 0.7 21.8 17.2 2.4 4.2 8.1
  P2,Peat,1, 15.0 18.8 9.6 23.0 10.1 13.6 10.7 4.7 18.0 8.6 19.7 24.3 6.6 13.0
  P3,Peat,1, 9.1 6.1 5.6 0.2 7.1 1.5
  P4,Peat,1, 2.9 12.4 11.8 15.7 14.3 16.4 3.3 7.6 2.0 20.7 3.8
  S1,Swamp,1,Thick 13.2 15.1 4.7 4.2 11.9
  S2,Swamp,1,Thick 0.6 2.1 18.5 9.2 5.6 3.8 7.8 7.2 0.2
  S3,Swamp,1,Thick 3.0 10.9 2.5 5.1
  S4,Swamp,1,Thick 10.0 6.1 6.7 1.4 3.4 1.0 8.5 1.7
  H1,Hill,1,Thick 10.7
  H2,Hill,1,Thick
  H3,Hill,1,Thick 1.1 6.2
  H4,Hill,1,Thick 3.4
  """

// This one has no column of groups.
pub const hill_earlier = """
  P1,Peat,1 16.3 1.0 4.7 0.6 21.6 12.4 2.2 3.9 7.4 22.8
  P2,Peat,1 11.3 8.8 20.5 9.3 17.0 10.3 4.3 1.4 7.8 19.5 24.2 6.0 9.8
  P3,Peat,1 13.6 8.3 15.5 5.2 11.9 17.8 0.2
  P4,Peat,1 6.5 2.6 5.6 10.8 14.2 13.0 14.9 3.1 6.9 1.8 18.6 3.5
  S1,Swamp,1 12.5 17.0 4.8 4.4 11.5 0.6
  S2,Swamp,1 2.2 20.4 9.2 5.8 3.9 7.9 7.4 0.2 3.1
  S3,Swamp,1 10.7 2.6 5.3
  S4,Swamp,1 9.9 6.3 6.8 1.4 3.5 1.0 13.6 15.1 8.5 1.8
  H1,Hill,1 6.8 3.0 14.0 17.6 5.4 0.3
  H2,Hill,1 12.0 0.8
  H3,Hill,1 10.6 3.5 6.1 8.5 9.4 7.6 4.1
  H4,Hill,1 1.9 4.7 1.3 2.4
  """

pub const unburnt_habitats = """
  O1,Open,1, 24.8 13.4 3.0 15.4 10.9 6.3 0.7 13.0 5.8 1.5 2.1 16.6 3.3 12.8 22.6 11.4 11.8 8.1 16.4
    1.4 13.6 23.4 16.9 16.1 6.0 5.5 19.4 7.7 2.4
  O2,Open,1, 5.0 3.6 1.0 14.1 0.8 5.3 12.0 1.7 19.1 6.6 21.8 4.6 10.5 23.8 3.8 7.9 4.7 17.4 9.3 2.9
    10.1 6.4 10.3 13.2 22.2 6.9 9.6 3.2 7.2 1.1 2.7 17.7 7.1 15.0
  O3,Open,1, 3.5 18.8 8.2 14.5 5.6 9.1 12.4 24.3 6.8 15.7 11.3 21.4 8.7 4.2 10.7 14.3 8.4 4.1 19.7
    0.2 11.1 20.1 14.7 0.4 18.2 6.1
  O4,Open,1, 2.0 12.2 4.4 15.9 5.2 20.7 15.2 0.1 21.1 12.6 8.6 7.6 0.5 9.8 1.8 3.9 18.0 7.4 13.9 9.4
    8.9 23.0 10.0 2.3 4.9 1.3 17.2 18.5 20.4 11.6 2.6
  S1,Swamp,1,Thick 10.0 11.4 3.5 3.2 9.0
  S2,Swamp,1,Thick 0.4 1.6 14.0 6.9 4.2 2.9 5.9 5.4 0.1
  S3,Swamp,1,Thick 2.2 8.2 1.9 3.9
  S4,Swamp,1,Thick 7.5 4.6 5.0 1.0 2.5 0.7 6.4 1.3
  H1,Hill,1,Thick 4.9 2.4 10.4 13.2 4.3
  H2,Hill,1,Thick 0.2 8.9 7.8
  H3,Hill,1,Thick 1.5 2.8 5.5 6.9 6.1 3.3
  H4,Hill,1,Thick 0.6 3.8 1.0 1.9
  """

pub const burnt_now = """
  B1,Burnt,1, 19.3
  B2,Burnt,1, 2.2 12.1
  B3,Burnt,1,
  B4,Burnt,1, 6.8
  """

pub const burnt_earlier = """
  B1,Burnt,1, 20.5 21.6 1.2 4.5 12.6 0.7 10.8 13.9 5.0
  B2,Burnt,1, 8.5 5.5 11.4 16.1 2.6 9.1 14.6 19.5 24.2 7.0 12.0 9.6
  B3,Burnt,1, 6.5 18.6 0.2 16.9 1.6 3.0 13.2
  B4,Burnt,1, 6.0 10.2 7.5 15.3 17.7 3.5 8.0 2.1 22.9 4.0
  """

pub const mistyped_group = """
  P1,Peat,1, 9.4 0.9 4.3 0.5 19.9 14.8 2.0 3.5 6.7
  P2,Peat,1, 12.7 16.5 8.0 21.5 8.4 11.5 8.9 3.9 15.6 7.1 17.5 23.6 5.4 10.9
  P3,Peat,1, 7.5 5.0 4.6 0.2 5.8 1.3
  P4,Peat,1, 2.4 10.4 9.9 13.4 12.1 14.0 2.7 6.2 1.6 18.6 3.1
  L1,Lowland,1,Dry 16.1 18.2 5.8 5.2 14.6
  L2,Lowland,1,Dry 0.7 2.6 21.5 11.3 6.9 4.7 9.6 8.9 0.2
  L3,Lowland,1,Dry 3.6 13.3 3.1 6.4
  L4,Lowland,1,Dry 12.2 7.6 8.2 1.7 4.2 1.2 10.4 2.2
  H1,Hill,1,Dri 8.5 10.7 13.5
  H2,Hill,1,Dri
  H3,Hill,1,Dri 6.6 5.0 0.7 18.3
  H4,Hill,1,Dri 2.1 3.5
  S1,Scrub,1,Dry 5.4 8.0
  S2,Scrub,1,Dry 16.7 1.0 11.3
  S3,Scrub,1,Dry 3.1
  R1,Ridge,1, 7.7 19.4
  R2,Ridge,1, 14.0 5.3
  R3,Ridge,1, 1.0 10.5 3.1
  """

// Here + stands for a space, and ~ for a no-break one.
pub const unseen_spaces = """
  P1,Peat+swamp,1, 11.3 1.1 5.2 0.7 21.8 17.2 2.4 4.2 8.1
  P2,Peat+swamp,1, 15.0 18.8 9.6 23.0 10.1 13.6 10.7 4.7 18.0 8.6 19.7 24.3 6.6 13.0
  P3,Peat~swamp,1, 9.1 6.1 5.6 0.2 7.1 1.5
  P4,Peat++swamp,1, 2.9 12.4 11.8 15.7 14.3 16.4 3.3 7.6 2.0 20.7 3.8
  L1,Lowland,1,Dry+land 13.2 15.1 4.7 4.2 11.9
  L2,Lowland,1,Dry+land 0.6 2.1 18.5 9.2 5.6 3.8 7.8 7.2 0.2
  L3,Lowland,1,Dry+land 3.0 10.9 2.5 5.1
  L4,Lowland,1,Dry+land 10.0 6.1 6.7 1.4 3.4 1.0 8.5 1.7
  H1,Hill,1,Dry~land 6.0 7.6 9.7
  H2,Hill,1,Dry~land
  H3,Hill,1,Dry~land 4.7 3.6 0.5 13.4
  H4,Hill,1,Dry~land 1.5 2.5
  """
