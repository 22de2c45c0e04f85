// Reading the timestamps, and refusing bad ones.
import server/scenarios { CommandResult, run_command, write_file }
import ./main { clip_report, expect_output, with_tool }

test "it reads a file or standard input" with scenarios {
  with_tool(() => {
    expect run_command("clip") == CommandResult { stdout: clip_report }
    expect run_command("", input: "0\n40\n80\n") == CommandResult { stdout: clip_report }
    expect run_command("-", input: "0\n40\n80\n") == CommandResult { stdout: clip_report }
  })
}

test "a file may have comments, blank lines, signs, spaces and CR LF" with scenarios {
  with_tool(() => {
    write_file("clip.txt", "# timestamp format v2\r\n-67\r\n\r\n -33\r\n0\t\r\n+33\r\n100\r\n133")
    expect run_command("clip.txt") == CommandResult {
      stdout: """
        stretch 1: frames 1 to 6, ticks -67 to 133
          rate: 30 fps
          offset: -67 + 1/3 ticks
          possible rates: 29.940119 to 30.120482 fps
          also fits: 30000/1001 fps (29.970030), offset -67 + 2/15 ticks
          likely dropped: 1 before frame 5
          times at 90000 ticks a second:
            -6000
            -3000
            0
            3000
            9000
            12000

        """,
    }
  })
}

test "a long line is read whole" with scenarios {
  with_tool(() => {
    padding = " ".repeat(100_000)
    expect run_command("", input: "#{padding}7\n0\n{padding}40\n80{padding}\n")
      == CommandResult { stdout: clip_report }
    expect run_command("", input: "0\n40{padding}80\n").exit_code == 1
  })
}

test "a file that's cut off inside its last number is taken as whole" with scenarios {
  expect_output("-s times", "0 40 80 120 16", "0\n3600\n7200\n10800\n1440\n")
}

test "bad input gets a message and no report" with scenarios {
  with_tool(() => {
    expect run_command("", input: "0\n\n41.7\n") == CommandResult {
      exit_code: 1,
      stderr: "framerate: line 3: expected a whole number of ticks, from -4e18 to 4e18\n",
    }

    expect run_command("", input: "# nothing\n")
      == CommandResult { exit_code: 1, stderr: "framerate: there are no timestamps\n" }
    expect run_command("x")
      == CommandResult { exit_code: 2, stderr: "framerate: \"x\": no such file or folder\n" }
  })
}

test "a bad line's number counts blank lines and comments" with scenarios {
  with_tool(() => {
    expect run_command("--timeline 25", input: "0\n\n# a note\n40\n80.5\n120\n") == CommandResult {
      exit_code: 1,
      stderr: "framerate: line 5: expected a whole number of ticks, from -4e18 to 4e18\n",
    }
  })
}

test "an edit list can be made from a file, and needs a whole clip" with scenarios {
  with_tool(() => {
    expect run_command("--timeline 25 clip") == CommandResult {
      stdout: "00:00:00:00 play 1 to 3\ntimeline at 25 fps: length 3, held 0, skipped 0\n",
    }

    for input in ["", "0\n40\nx\n"] {
      expect run_command("--timeline 25", input: input) == run_command("", input: input)
    }

    expect run_command("--timeline 25 x") == run_command("x")
  })
}
