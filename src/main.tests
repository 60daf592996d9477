// These tests run the real main on a simulated machine.
import server/scenarios { CommandResult, run_command, write_file }

const lines_csv = "line,habitat,length_km\nP1,Peat,1\nP2,Peat,1.5\nH1,Hill,2\nH2,Hill,1\n"
const nests_header = "nest,line,distance_m,exclude\n"

fn with_tool(scene: fn()) {
  scenarios.run(
    main,
    autostart: false,
    files: [("lines", lines_csv), ("nests", nests_header)],
    scene,
  )
}

fn refusal(message: Str) -> CommandResult {
  CommandResult { exit_code: 2, stderr: "nest-density: {message}\n" }
}

test "every line and every nest is accounted for" with scenarios {
  with_tool(() => {
    rows = "a,P1,3,\nb,P1,31.5,\nc,X9,2,\nd,H1,,\ne,H1,4,eagle's nest\na,P1,3,\nf,H2,30,\n"
    write_file("nests", nests_header + rows)
    expect run_command("lines nests --width 30").stdout == """
      SURVEY
      Nest records: 7 (2 counted, 5 excluded)
      Strip: 30 m on each side of the line
      Habitat  Lines  With no nests     km  Nests
      Peat         2              1  2.500      1
      Hill         2              1  3.000      1

      VISIBILITY CURVES
      None.

      EXCLUDED NESTS
      Row  Nest  Reason
        3  b     outside the strip, at 31.5 m
        4  c     its line isn't in the lines file
        5  d     no distance was recorded
        6  e     excluded by the team: eagle's nest
        7  a     already counted in row 2

      """
  })
}

test "a mistake is reported with its file and row" with scenarios {
  with_tool(() => {
    expect run_command("absent nests") == refusal("absent: no such file or folder")
    write_file("lines", "{lines_csv}P1,Peat,1\n")
    expect run_command("lines nests") == refusal("lines, row 6: line P1 is listed twice")
  })
}

test "an impossible width is refused" with scenarios {
  with_tool(() => {
    for width in ["0", "-5", "nan", "1e99"] {
      expect run_command("lines nests --width {width}").exit_code == 2
    }
  })
}
