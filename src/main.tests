// These tests run the real main on a simulated machine.
import server/scenarios { CommandResult, run_command, write_file }

fn with_tool(scene: fn()) {
  scenarios.run(main, autostart: false, files: [("clip", "0\r\n40\r\n80")], scene)
}

const clip_report = """
  stretch 1: frames 1 to 3, ticks 0 to 80
    rate: 25 fps
    offset: 0 ticks
    possible rates: 24.691358 to 25.316456 fps
    times at 90000 ticks a second:
      0
      3600
      7200

  """

test "it reads a file or standard input" with scenarios {
  with_tool(() => {
    expect run_command("clip") == CommandResult { stdout: clip_report }
    expect run_command("", input: "0\n40\n80\n") == CommandResult { stdout: clip_report }
    expect run_command("-", input: "0\n40\n80\n") == CommandResult { stdout: clip_report }
    expect run_command("clip --ticks 2000").stdout.contains("rate: 50 fps")
  })
}

test "a long line is read whole" with scenarios {
  with_tool(() => {
    padding = " ".repeat(100_000)
    expect run_command("", input: "#{padding}7\n0\n{padding}40\n80{padding}\n")
      == CommandResult { stdout: clip_report }
    expect run_command("", input: "0\n40{padding}80\n").exit_code == 1
  })
}

test "it prints either part of the report alone" with scenarios {
  with_tool(() => {
    expect run_command("clip --show times --new-ticks 600")
      == CommandResult { stdout: "0\n24\n48\n" }
    expect run_command("clip --show stretches")
      == CommandResult { stdout: clip_report.cut_text("  times").0 }
  })
}

test "bad input gets a message and no report" with scenarios {
  with_tool(() => {
    expect run_command("", input: "0\n\n41.7\n") == CommandResult {
      exit_code: 1,
      stderr: "framerate: line 3: expected a whole number of ticks, from -4e18 to 4e18\n",
    }

    expect run_command("", input: "# nothing\n")
      == CommandResult { exit_code: 1, stderr: "framerate: there are no timestamps\n" }
    expect run_command("x")
      == CommandResult { exit_code: 2, stderr: "framerate: \"x\": no such file or folder\n" }
    expect run_command("clip --new-ticks 0").exit_code == 2
    expect run_command("clip --ticks 0").exit_code == 2
    expect run_command("clip --ticks 4294967296").exit_code == 2
  })
}

// `times` has spaces where the input has line breaks.
fn expect_report(args: Str, times: Str, stdout: Str) {
  with_tool(() => {
    expect run_command(args, input: times.replace(" ", "\n")) == CommandResult { stdout }
  })
}

const film_to_even = """
  0 42 83 125 167 209 250 292 334 375 417 459 500 542 584 626 667 709 751 792 834 876 918 959
  1001 1043 1084 1126 1168 1210 1251 1293 1335 1376 1418 1460 1502 1543 1585 1627 1668 1710 1752
  1793 1835 1877 1919 1960 2002 2044 2085 2127 2169 2211 2252 2294 2336 2377 2419 2461 2502 2544
  """

test "film whose halves went to the even tick is one stretch only with either" with scenarios {
  expect_report("--halves either -s stretches", film_to_even, """
    stretch 1: frames 1 to 62, ticks 0 to 2544
      rate: 24000/1001 fps (23.976024)
      offset: 0 ticks
      possible rates: 23.976023 to 23.976024 fps
      halves rounded down: 2

    """)

  expect_report("--halves up -s stretches", film_to_even, """
    stretch 1: frames 1 to 60, ticks 0 to 2461
      rate: 959/40 fps (23.975000)
      offset: 0 - 34/959 ticks
      possible rates: 23.974763 to 23.976024 fps
    stretch 2: frames 61 to 62, ticks 2502 to 2544
      rate: 24 fps
      offset: 2502 ticks
      possible rates: 23.255813 to 24.390244 fps
      also fits: 24000/1001 fps (23.976024), offset 2502 ticks

    """)
}

test "halves that went down are listed after the drops" with scenarios {
  expect_report(
    "--halves either -n 48000",
    "0 21 42 62 83 104 146 167 188 208 229 250 271 292 312 333",
    """
      stretch 1: frames 1 to 16, ticks 0 to 333
        rate: 48 fps
        offset: 0 ticks
        possible rates: 48.000000 to 48.000000 fps
        likely dropped: 1 before frame 7
        halves rounded down: 2 (frames 4, 15)
        times at 48000 ticks a second:
          0
          1000
          2000
          3000
          4000
          5000
          7000
          8000
          9000
          10000
          11000
          12000
          13000
          14000
          15000
          16000

      """,
  )
}

test "a time that's a tick late can pass for a half" with scenarios {
  expect_report(
    "--halves either",
    "0 40 81 120 160 202 240 280",
    """
      stretch 1: frames 1 to 5, ticks 0 to 160
        rate: 25 fps
        offset: 0 + 1/2 ticks
        possible rates: 25.000000 to 25.000000 fps
        halves rounded down: 4 (frames 1, 2, 4, 5)
        times at 90000 ticks a second:
          45
          3645
          7245
          10845
          14445
      stretch 2: frames 6 to 8, ticks 202 to 280
        rate: 1000/39 fps (25.641026)
        offset: 202 - 1/2 ticks
        possible rates: 25.641025 to 25.641026 fps
        halves rounded down: 1 (frame 7)
        times at 90000 ticks a second:
          18135
          21645
          25155

      """,
  )
}

test "with either, the possible rates may have no upper end" with scenarios {
  expect_report(
    "--halves either -s stretches",
    "5 5 4",
    """
      stretch 1: frames 1 to 2, ticks 5 to 5
        rate: 1000 fps
        offset: 5 - 1/2 ticks
        possible rates: 1000.000000 fps or more
        halves rounded down: 1
      stretch 2: frame 3 alone, at tick 4

      """,
  )
}

test "a rate and an offset at the ends of their ranges may be chosen" with scenarios {
  expect_report(
    "--halves either",
    "0 39",
    """
      stretch 1: frames 1 to 2, ticks 0 to 39
        rate: 25 fps
        offset: 0 - 1/2 ticks
        possible rates: 25.000000 to 26.315790 fps
        halves rounded down: 1 (frame 2)
        times at 90000 ticks a second:
          -45
          3555

      """,
  )
}

test "new times round halves up, whichever way the timestamps did" with scenarios {
  times = "-188 -167 -146 -125 -104 -83 -63 -42 -21 0 21 42 63 83 104 125 146 167 188"
  new_times = "-187 -167 -146 -125 -104 -83 -62 -42 -21 0 21 42 63 83 104 125 146 167 188\n"
  expect_report("--halves either -s times -n 1000", times, new_times.replace(" ", "\n"))
}

test "halves go up unless the option says either, and it takes no other name" with scenarios {
  with_tool(() => {
    late = "0\n40\n81\n120\n160\n"
    expect run_command("", input: late) == run_command("--halves up", input: late)
    expect run_command("", input: late) != run_command("--halves either", input: late)
    expect run_command("--help").stdout.contains("--halves NAME")

    refused = run_command("--halves even", input: "0\n40\n")
    expect refused.exit_code == 2 and refused.stdout == "" and refused.stderr.contains("halves")
  })
}

test "the next recording neither makes a slower rate into drops nor hides a drop" with scenarios {
  expect_report(
    "-s stretches",
    "0 40 80 120 160 200 280 360 440 520 0 40 80 120 200 0 100 200",
    """
      stretch 1: frames 1 to 6, ticks 0 to 200
        rate: 25 fps
        offset: 0 ticks
        possible rates: 24.875621 to 25.125629 fps
      stretch 2: frames 7 to 10, ticks 280 to 520
        rate: 25/2 fps (12.500000)
        offset: 280 ticks
        possible rates: 12.448132 to 12.552302 fps
      stretch 3: frames 11 to 15, ticks 0 to 200
        rate: 25 fps
        offset: 0 ticks
        possible rates: 24.875621 to 25.125629 fps
        likely dropped: 1 before frame 15
      stretch 4: frames 16 to 18, ticks 0 to 200
        rate: 10 fps
        offset: 0 ticks
        possible rates: 9.950248 to 10.050252 fps

      """,
  )
}

test "film with a drop and a repeat has a hold and a skip" with scenarios {
  expect_report(
    "--timeline 23.976 --start 01:00:00:00",
    "0 42 83 125 250 292 292 334 375",
    """
      01:00:00:00 play 1 to 4
      01:00:00:04 hold 4 for 2
      01:00:00:06 play 5
      01:00:00:07 play 7 to 9
      timeline at 24000/1001 fps: length 10, held 2, skipped 1

      """,
  )
}

test "film on a faster timeline is held, across a minute of drop-frame" with scenarios {
  expect_report(
    "--timeline 59.94 --start 00:00:59;52",
    "0 42 83 125 167 209 250 292",
    """
      00:00:59;52 play 1
      00:00:59;53 hold 1 for 2
      00:00:59;55 play 2
      00:00:59;56 hold 2 for 1
      00:00:59;57 play 3
      00:00:59;58 hold 3 for 2
      00:01:00;04 play 4
      00:01:00;05 hold 4 for 1
      00:01:00;06 play 5
      00:01:00;07 hold 5 for 2
      00:01:00;09 play 6
      00:01:00;10 hold 6 for 1
      00:01:00;11 play 7
      00:01:00;12 hold 7 for 2
      00:01:00;14 play 8
      timeline at 60000/1001 fps: length 19, held 11, skipped 0

      """,
  )
}

test "a faster clip skips every other frame, whatever -s and -n say" with scenarios {
  expect_report(
    "--timeline 30 -s times -n 1",
    "0 16 34 49 68 83 101 116 134",
    """
      00:00:00:00 play 1
      00:00:00:01 play 3
      00:00:00:02 play 5
      00:00:00:03 play 7
      00:00:00:04 play 9
      timeline at 30 fps: length 5, held 0, skipped 4

      """,
  )
}

test "a late frame stays in step, and a stray timestamp leaves a long hold" with scenarios {
  expect_report(
    "--timeline 25",
    "0 40 80 148 188 228 272 312 352 9000000352",
    """
      00:00:00:00 play 1 to 6
      00:00:00:06 hold 6 for 1
      00:00:00:07 play 7 to 9
      00:00:00:10 hold 9 for 224999999
      04:00:00:09 play 10
      timeline at 25 fps: length 225000010, held 225000000, skipped 0

      """,
  )
}

test "jitter that passes for a drop loses no frame" with scenarios {
  expect_report(
    "--timeline 120",
    "0 11 19 25 36 43 51 60 68",
    """
      00:00:00:00 play 1 to 9
      timeline at 120 fps: length 9, held 0, skipped 0

      """,
  )
}

// Frames 7 and 13 each come after a drop, but frame 13 is just 0.6 of a place from the next place.
test "a real drop only leaves a hold if the next place is too far off" with scenarios {
  expect_report(
    "--timeline 25",
    "0 40 80 144 184 224 304 344 384 1024 1064 1104 1184 1224",
    """
      00:00:00:00 play 1 to 6
      00:00:00:06 hold 6 for 1
      00:00:00:07 play 7 to 9
      00:00:00:10 hold 9 for 16
      00:00:01:01 play 10 to 14
      timeline at 25 fps: length 31, held 17, skipped 0

      """,
  )
}

test "an hour at one tick a frame is held where its frame was lost" with scenarios {
  times = List.filled_by(90_000, n => "{if n < 30_000 { n } else { n + 1 }}").join(" ")
  expect_report("-t 25 --timeline 25", times, """
    00:00:00:00 play 1 to 30000
    00:20:00:00 hold 30000 for 1
    00:20:00:01 play 30001 to 90000
    timeline at 25 fps: length 90001, held 1, skipped 0

    """)
}

test "where a tick is a place, each frame goes at its timestamp's" with scenarios {
  expect_report(
    "-t 25 --timeline 25",
    "0 1 2 4 5 6 7 8 9 10 11 12 13 14 15 15 16 100 101 7 8 10",
    """
      00:00:00:00 play 1 to 3
      00:00:00:03 hold 3 for 1
      00:00:00:04 play 4 to 14
      00:00:00:15 play 16 to 17
      00:00:00:17 hold 17 for 83
      00:00:04:00 play 18 to 21
      00:00:04:04 hold 21 for 1
      00:00:04:05 play 22
      timeline at 25 fps: length 106, held 85, skipped 1, backward 1

      """,
  )
}

test "with either, a missing tick can pass for halves that went both ways" with scenarios {
  expect_report(
    "-t 25 --timeline 25 --halves either",
    "0 1 2 4 5 6 7",
    """
      00:00:00:00 play 1 to 7
      timeline at 25 fps: length 7, held 0, skipped 0

      """,
  )
}

test "frames in decoding order are counted as going backward" with scenarios {
  expect_report(
    "--timeline 25",
    "0 120 40 80 240 160 200 360 280 320",
    """
      00:00:00:00 play 1
      00:00:00:01 hold 1 for 2
      00:00:00:03 play 2 to 4
      00:00:00:06 hold 4 for 3
      00:00:00:09 play 5 to 7
      00:00:00:12 hold 7 for 3
      00:00:00:15 play 8 to 10
      timeline at 25 fps: length 18, held 8, skipped 0, backward 3

      """,
  )
}

test "a perfect clip in whole seconds keeps its opening frames" with scenarios {
  expect_report("-t 1 --timeline 25", List.filled_by(100, n => "{n / 25}").join(" "), """
    00:00:00:00 play 1 to 100
    timeline at 25 fps: length 100, held 0, skipped 0

    """)
}

test "with two frames to a tick, each recording keeps its first frame" with scenarios {
  expect_report(
    "-t 25 --timeline 50",
    "0 0 1 1 2 2 3 3 0 0 1 1 2 2",
    """
      00:00:00:00 play 1 to 14
      timeline at 50 fps: length 14, held 0, skipped 0, backward 1

      """,
  )
}

test "a clock that wraps plays on, and so does the timecode at midnight" with scenarios {
  expect_report(
    "--timeline 30000/1001 --start 23:59:59;27 -t 90000",
    "8589928586 8589931589 0 3003 6006 12012 15015",
    """
      23:59:59;27 play 1 to 5
      00:00:00;02 hold 5 for 1
      00:00:00;03 play 6 to 7
      timeline at 30000/1001 fps: length 8, held 1, skipped 0, backward 1

      """,
  )
}

test "the timeline takes --ticks and --halves, and frames from 100 have three digits"
    with scenarios {
  expect_report(
    "--timeline 120 --start 09:59:59:117 -t 180 --halves either",
    "0 2 3 4 6 8 9 10 15 16",
    """
      09:59:59:117 play 1 to 8
      10:00:00:05 hold 8 for 2
      10:00:00:07 play 9 to 10
      timeline at 120 fps: length 12, held 2, skipped 0

      """,
  )
}

test "an edit list can be made from a file, and needs a whole clip" with scenarios {
  with_tool(() => {
    expect run_command("--timeline 25 clip") == CommandResult {
      stdout: "00:00:00:00 play 1 to 3\ntimeline at 25 fps: length 3, held 0, skipped 0\n",
    }

    for input in ["", "0\n40\nx\n"] {
      expect run_command("--timeline 25", input: input) == run_command("", input: input)
    }

    expect run_command("--timeline 25 x") == run_command("x")
  })
}

test "a bad rate or start is refused by name, before any input is read" with scenarios {
  with_tool(() => {
    for (args, name) in [
      ("--timeline 26", "--timeline"),
      ("--timeline 29.97 --start 00:01:00;01", "--start"),
      ("--timeline 25 --start 00:00:00:25", "--start"),
      ("--timeline 25 --start 24:00:00:00", "--start"),
      ("--timeline 30 --start 00:00:00;00", "--start"),
      ("--start 00:00:00:00", "--start"),
    ] {
      refused = run_command(args, input: "0\n40\n")
      expect refused.exit_code == 2 and refused.stdout == ""
      expect refused.stderr.starts_with("framerate: {name} ")
      expect run_command(args, input: "x\n") == refused
    }
  })
}

const two_seconds_of_film = """
  0 42 83 125 167 209 250 292 334 375 417 459 501 542 584 626 667 709 751 792 834 876 918 959
  1001 1043 1084 1126 1168 1210 1251 1293 1335 1376 1418 1460 1502 1543 1585 1627 1668 1710 1752
  1793 1835 1877 1919 1960
  """

test "two seconds of film snap to the standard rate" with scenarios {
  expect_report("--snap -s stretches", two_seconds_of_film, """
    stretch 1: frames 1 to 48, ticks 0 to 1960
      rate: 24000/1001 fps (23.976024)
      offset: 0 ticks
      possible rates: 23.975251 to 23.977434 fps

    """)
}

test "a snapped stretch keeps its ends and its drops" with scenarios {
  expect_report(
    "--snap",
    "0 42 83 125 209 250 1000 1040 1080",
    """
      stretch 1: frames 1 to 6, ticks 0 to 250
        rate: 24000/1001 fps (23.976024)
        offset: 0 ticks
        possible rates: 23.923444 to 24.000000 fps
        likely dropped: 1 before frame 5
        times at 90000 ticks a second:
          0
          3754
          7508
          11261
          18769
          22523
      stretch 2: frames 7 to 9, ticks 1000 to 1080
        rate: 25 fps
        offset: 1000 ticks
        possible rates: 24.691358 to 25.316456 fps
        times at 90000 ticks a second:
          90000
          93600
          97200

      """,
  )
}

test "the new times follow the snapped rate" with scenarios {
  times = "0 42 83 125 167 209 250 292 334 375 417 459"
  new_times = "0 1001 2002 3003 4004 5005 6006 7007 8008 9009 10010 11011\n"
  expect_report("--snap -s times -n 24000", times, new_times.replace(" ", "\n"))
}

test "99 fps is near 100, and 98 isn't" with scenarios {
  expect_report(
    "--snap -s stretches",
    "0 10 20 30 40 50 0 10 20 30 40",
    """
      stretch 1: frames 1 to 6, ticks 0 to 50
        rate: 100 fps
        offset: 0 ticks
        possible rates: 98.039215 to 102.040817 fps
      stretch 2: frames 7 to 11, ticks 0 to 40
        rate: 98 fps
        offset: 0 - 16/49 ticks
        possible rates: 97.560975 to 102.564103 fps
        also fits: 100 fps, offset 0 ticks

      """,
  )
}

test "a standard rate, a rate that's near none and a lone frame stay as they are" with scenarios {
  expect_report(
    "--snap -s stretches",
    "0 42 83 125 0 67 133 200 0",
    """
      stretch 1: frames 1 to 4, ticks 0 to 125
        rate: 24 fps
        offset: 0 ticks
        possible rates: 23.809523 to 24.193549 fps
        also fits: 24000/1001 fps (23.976024), offset 0 ticks
      stretch 2: frames 5 to 8, ticks 0 to 200
        rate: 15 fps
        offset: 0 ticks
        possible rates: 14.925373 to 15.075377 fps
      stretch 3: frame 9 alone, at tick 0

      """,
  )
}

test "the halves that went down are the snapped rate's" with scenarios {
  expect_report(
    "--snap --halves either -s stretches",
    "0 33 67 100 133 167 200 234 267 300 334 367 400 434 467 500 534 567 601 634",
    """
      stretch 1: frames 1 to 20, ticks 0 to 634
        rate: 30000/1001 fps (29.970030)
        offset: 0 ticks
        possible rates: 29.962546 to 29.978587 fps
        halves rounded down: 1

      """,
  )
}

test "of two near rates, the nearer is taken and the other also fits" with scenarios {
  expect_report(
    "--snap -t 600 -n 120000",
    "100 105 110 115 120 125 130 135 140 145 150 155 160 165 170 175",
    """
      stretch 1: frames 1 to 16, ticks 100 to 175
        rate: 120000/1001 fps (119.880120)
        offset: 100 ticks
        possible rates: 118.421052 to 121.621622 fps
        also fits: 120 fps, offset 100 ticks
        times at 120000 ticks a second:
          20000
          21001
          22002
          23003
          24004
          25005
          26006
          27007
          28008
          29009
          30010
          31011
          32012
          33013
          34014
          35015

      """,
  )
}

test "snapping makes no difference to an edit list" with scenarios {
  expect_report(
    "--snap --timeline 25",
    "0 42 83 125 209 250",
    """
      00:00:00:00 play 1 to 4
      00:00:00:04 hold 4 for 1
      00:00:00:05 play 5 to 6
      timeline at 25 fps: length 7, held 1, skipped 0

      """,
  )
}

// 25 fps would put the last frame two ticks early. See rule 1 in NOTES.md.
test "a near rate that doesn't fit isn't taken" with scenarios {
  with_tool(() => {
    input = "0\n40\n81\n121\n161\n202\n"
    expect run_command("--snap", input: input) == run_command("", input: input)
  })

  expect_report(
    "--snap",
    "0 40 81 121 161 202",
    """
      stretch 1: frames 1 to 6, ticks 0 to 202
        rate: 99/4 fps (24.750000)
        offset: 0 - 4/33 ticks
        possible rates: 24.691358 to 24.844721 fps
        times at 90000 ticks a second:
          -11
          3625
          7262
          10898
          14535
          18171

      """,
  )
}

test "--snap is in the help, and takes no value" with scenarios {
  with_tool(() => {
    expect run_command("--help").stdout.contains("  --snap  ")
    expect run_command("--snap clip") == CommandResult { stdout: clip_report }

    refused = run_command("--snap=24 clip")
    expect refused.exit_code == 2 and refused.stdout == "" and refused.stderr.contains("snap")
  })
}

test "a file may have comments, blank lines, signs, spaces and CR LF" with scenarios {
  with_tool(() => {
    write_file("clip.txt", "# timestamp format v2\r\n-67\r\n\r\n -33\r\n0\t\r\n+33\r\n100\r\n133")
    expect run_command("clip.txt") == CommandResult {
      stdout: """
        stretch 1: frames 1 to 6, ticks -67 to 133
          rate: 30 fps
          offset: -67 + 1/3 ticks
          possible rates: 29.940119 to 30.120482 fps
          also fits: 30000/1001 fps (29.970030), offset -67 + 2/15 ticks
          likely dropped: 1 before frame 5
          times at 90000 ticks a second:
            -6000
            -3000
            0
            3000
            9000
            12000

        """,
    }
  })
}

test "a bad line's number counts blank lines and comments" with scenarios {
  with_tool(() => {
    expect run_command("--timeline 25", input: "0\n\n# a note\n40\n80.5\n120\n") == CommandResult {
      exit_code: 1,
      stderr: "framerate: line 5: expected a whole number of ticks, from -4e18 to 4e18\n",
    }
  })
}

test "a file that's cut off inside its last number is taken as whole" with scenarios {
  expect_report("-s times", "0 40 80 120 16", "0\n3600\n7200\n10800\n1440\n")
}

test "--start needs --timeline" with scenarios {
  with_tool(() => {
    refused = run_command("--start 01:00:00:00", input: "0\n40\n")
    expect refused.exit_code == 2 and refused.stdout == "" and refused.stderr.contains("--timeline")
  })
}

test "the times may be as far apart as the limits allow, or not apart at all" with scenarios {
  expect_report(
    "-t 1 -n 1000 -",
    "-4000000000000000000 4000000000000000000 5 5",
    """
      stretch 1: frames 1 to 2, ticks -4000000000000000000 to 4000000000000000000
        rate: 1/8000000000000000000 fps (0.000000)
        offset: -4000000000000000000 ticks
        possible rates: 0.000000 to 0.000001 fps
        times at 1000 ticks a second:
          -4000000000000000000000
          4000000000000000000000
      stretch 2: frames 3 to 4, ticks 5 to 5
        rate: 2 fps
        offset: 5 - 1/2 ticks
        possible rates: above 1.000000 fps
        also fits: 24000/1001 fps (23.976024), offset 5 ticks
        also fits: 24 fps, offset 5 ticks
        also fits: 25 fps, offset 5 ticks
        also fits: 30000/1001 fps (29.970030), offset 5 ticks
        also fits: 30 fps, offset 5 ticks
        also fits: 48000/1001 fps (47.952048), offset 5 ticks
        also fits: 48 fps, offset 5 ticks
        also fits: 50 fps, offset 5 ticks
        also fits: 60000/1001 fps (59.940060), offset 5 ticks
        also fits: 60 fps, offset 5 ticks
        also fits: 100 fps, offset 5 ticks
        also fits: 120000/1001 fps (119.880120), offset 5 ticks
        also fits: 120 fps, offset 5 ticks
        times at 1000 ticks a second:
          4500
          5000

      """,
  )
}

test "a pause can pass for drops, and pull the rate off a standard one" with scenarios {
  times = List.filled_by(200, n => "{if n < 100 { 40 * n } else { 40 * n + 2001 }}").join(" ")
  expect_report("-s stretches --snap", times, """
    stretch 1: frames 1 to 200, ticks 0 to 9961
      rate: 4999/200 fps (24.995000)
      offset: 0 - 2462/4999 ticks
      possible rates: 24.994980 to 25.000000 fps
      likely dropped: 50 before frame 101

    """)
}

test "in whole seconds, one lost frame can cost a clip its opening frames" with scenarios {
  times = List.filled_by(125, n => n).filter(n => n != 50).map(n => "{n / 25}").join(" ")
  expect_report("-t 1 --timeline 25", times, """
    00:00:00:00 play 13 to 89
    00:00:03:02 hold 89 for 1
    00:00:03:03 play 90 to 124
    timeline at 25 fps: length 113, held 1, skipped 12

    """)
}

test "a second at 48000/1001 has 48 labels, up to the hour" with scenarios {
  expect_report(
    "--timeline 48000/1001 --start 00:59:59:40",
    "0 67 133 200 267 333",
    """
      00:59:59:40 play 1
      00:59:59:41 hold 1 for 2
      00:59:59:43 play 2
      00:59:59:44 hold 2 for 2
      00:59:59:46 play 3
      00:59:59:47 hold 3 for 3
      01:00:00:02 play 4
      01:00:00:03 hold 4 for 2
      01:00:00:05 play 5
      01:00:00:06 hold 5 for 2
      01:00:00:08 play 6
      timeline at 48000/1001 fps: length 17, held 11, skipped 0

      """,
  )
}
