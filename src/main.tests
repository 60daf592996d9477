// These tests run the real main on a simulated machine.
import server/scenarios { CommandResult, run_command, write_file }

const lines_csv = "line,habitat,length_km\nP1,Peat,1\nP2,Peat,1.5\nH1,Hill,2\nH2,Hill,1\n"

fn with_tool(scene: fn()) {
  scenarios.run(main, autostart: false, files: [("lines", lines_csv)], scene)
}

fn refusal(message: Str) -> CommandResult {
  CommandResult { exit_code: 2, stderr: "nest-density: {message}\n" }
}

test "the lines are read" with scenarios {
  with_tool(() => {
    expect run_command("lines") == CommandResult { stdout: "Lines: 4\n" }
  })
}

test "a mistake is reported with its file and row" with scenarios {
  with_tool(() => {
    expect run_command("absent") == refusal("absent: no such file or folder")
    write_file("lines", "{lines_csv}P1,Peat,1\n")
    expect run_command("lines") == refusal("lines, row 6: line P1 is listed twice")
  })
}
