// The report with --snap.
import server/scenarios { run_command }
import ./main { expect_output, with_tool }

const two_seconds_of_film = """
  0 42 83 125 167 209 250 292 334 375 417 459 501 542 584 626 667 709 751 792 834 876 918 959
  1001 1043 1084 1126 1168 1210 1251 1293 1335 1376 1418 1460 1502 1543 1585 1627 1668 1710 1752
  1793 1835 1877 1919 1960
  """

test "two seconds of film snap to the standard rate" with scenarios {
  expect_output("--snap -s stretches", two_seconds_of_film, """
    stretch 1: frames 1 to 48, ticks 0 to 1960
      rate: 24000/1001 fps (23.976024)
      offset: 0 ticks
      possible rates: 23.975251 to 23.977434 fps

    """)
}

test "a snapped stretch keeps its ends and its drops" with scenarios {
  expect_output(
    "--snap",
    "0 42 83 125 209 250 1000 1040 1080",
    """
      stretch 1: frames 1 to 6, ticks 0 to 250
        rate: 24000/1001 fps (23.976024)
        offset: 0 ticks
        possible rates: 23.923444 to 24.000000 fps
        likely dropped: 1 before frame 5
        times at 90000 ticks a second:
          0
          3754
          7508
          11261
          18769
          22523
      stretch 2: frames 7 to 9, ticks 1000 to 1080
        rate: 25 fps
        offset: 1000 ticks
        possible rates: 24.691358 to 25.316456 fps
        times at 90000 ticks a second:
          90000
          93600
          97200

      """,
  )
}

test "the new times follow the snapped rate" with scenarios {
  times = "0 42 83 125 167 209 250 292 334 375 417 459"
  new_times = "0 1001 2002 3003 4004 5005 6006 7007 8008 9009 10010 11011\n"
  expect_output("--snap -s times -n 24000", times, new_times.replace(" ", "\n"))
}

test "99 fps is near 100, and 98 isn't" with scenarios {
  expect_output(
    "--snap -s stretches",
    "0 10 20 30 40 50 0 10 20 30 40",
    """
      stretch 1: frames 1 to 6, ticks 0 to 50
        rate: 100 fps
        offset: 0 ticks
        possible rates: 98.039215 to 102.040817 fps
      stretch 2: frames 7 to 11, ticks 0 to 40
        rate: 98 fps
        offset: 0 - 16/49 ticks
        possible rates: 97.560975 to 102.564103 fps
        also fits: 100 fps, offset 0 ticks

      """,
  )
}

test "a standard rate, a rate that's near none and a lone frame stay as they are" with scenarios {
  expect_output(
    "--snap -s stretches",
    "0 42 83 125 0 67 133 200 0",
    """
      stretch 1: frames 1 to 4, ticks 0 to 125
        rate: 24 fps
        offset: 0 ticks
        possible rates: 23.809523 to 24.193549 fps
        also fits: 24000/1001 fps (23.976024), offset 0 ticks
      stretch 2: frames 5 to 8, ticks 0 to 200
        rate: 15 fps
        offset: 0 ticks
        possible rates: 14.925373 to 15.075377 fps
      stretch 3: frame 9 alone, at tick 0

      """,
  )
}

test "the halves that went down are the snapped rate's" with scenarios {
  expect_output(
    "--snap --halves either -s stretches",
    "0 33 67 100 133 167 200 234 267 300 334 367 400 434 467 500 534 567 601 634",
    """
      stretch 1: frames 1 to 20, ticks 0 to 634
        rate: 30000/1001 fps (29.970030)
        offset: 0 ticks
        possible rates: 29.962546 to 29.978587 fps
        halves rounded down: 1

      """,
  )
}

test "of two near rates, the nearer is taken and the other also fits" with scenarios {
  expect_output(
    "--snap -t 600 -n 120000",
    "100 105 110 115 120 125 130 135 140 145 150 155 160 165 170 175",
    """
      stretch 1: frames 1 to 16, ticks 100 to 175
        rate: 120000/1001 fps (119.880120)
        offset: 100 ticks
        possible rates: 118.421052 to 121.621622 fps
        also fits: 120 fps, offset 100 ticks
        times at 120000 ticks a second:
          20000
          21001
          22002
          23003
          24004
          25005
          26006
          27007
          28008
          29009
          30010
          31011
          32012
          33013
          34014
          35015

      """,
  )
}

// 25 fps would put the last frame two ticks early. See rule 1 in NOTES.md.
test "a near rate that doesn't fit isn't taken" with scenarios {
  with_tool(() => {
    input = "0\n40\n81\n121\n161\n202\n"
    expect run_command("--snap", input: input) == run_command("", input: input)
  })

  expect_output(
    "--snap",
    "0 40 81 121 161 202",
    """
      stretch 1: frames 1 to 6, ticks 0 to 202
        rate: 99/4 fps (24.750000)
        offset: 0 - 4/33 ticks
        possible rates: 24.691358 to 24.844721 fps
        times at 90000 ticks a second:
          -11
          3625
          7262
          10898
          14535
          18171

      """,
  )
}

test "snapping makes no difference to an edit list" with scenarios {
  expect_output(
    "--snap --timeline 25",
    "0 42 83 125 209 250",
    """
      00:00:00:00 play 1 to 4
      00:00:00:04 hold 4 for 1
      00:00:00:05 play 5 to 6
      timeline at 25 fps: length 7, held 1, skipped 0

      """,
  )
}
