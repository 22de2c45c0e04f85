// These tests run the real main on a simulated machine.
import server/scenarios { CommandResult, run_command }

fn with_tool(scene: fn()) {
  scenarios.run(main, autostart: false, files: [("clip", "0\r\n40\r\n80")], scene)
}

const clip_report = """
  stretch 1: frames 1 to 3, ticks 0 to 80
    rate: 25 fps
    offset: 0 ticks
    possible rates: 24.691358 to 25.316456 fps
    times at 90000 ticks a second:
      0
      3600
      7200

  """

test "it reads a file or standard input" with scenarios {
  with_tool(() => {
    expect run_command("clip") == CommandResult { stdout: clip_report }
    expect run_command("", input: "0\n40\n80\n") == CommandResult { stdout: clip_report }
    expect run_command("-", input: "0\n40\n80\n") == CommandResult { stdout: clip_report }
    expect run_command("clip --ticks 2000").stdout.contains("rate: 50 fps")
  })
}

test "a long line is read whole" with scenarios {
  with_tool(() => {
    padding = " ".repeat(100_000)
    expect run_command("", input: "#{padding}7\n0\n{padding}40\n80{padding}\n")
      == CommandResult { stdout: clip_report }
    expect run_command("", input: "0\n40{padding}80\n").exit_code == 1
  })
}

test "it prints either part of the report alone" with scenarios {
  with_tool(() => {
    expect run_command("clip --show times --new-ticks 600")
      == CommandResult { stdout: "0\n24\n48\n" }
    expect run_command("clip --show stretches")
      == CommandResult { stdout: clip_report.cut_text("  times").0 }
  })
}

test "bad input gets a message and no report" with scenarios {
  with_tool(() => {
    expect run_command("", input: "0\n\n41.7\n") == CommandResult {
      exit_code: 1,
      stderr: "framerate: line 3: expected a whole number of ticks, from -4e18 to 4e18\n",
    }

    expect run_command("", input: "# nothing\n")
      == CommandResult { exit_code: 1, stderr: "framerate: there are no timestamps\n" }
    expect run_command("x")
      == CommandResult { exit_code: 2, stderr: "framerate: \"x\": no such file or folder\n" }
    expect run_command("clip --new-ticks 0").exit_code == 2
    expect run_command("clip --ticks 0").exit_code == 2
    expect run_command("clip --ticks 4294967296").exit_code == 2
  })
}
