// The report with --halves either.
import server/scenarios
import ./main { expect_output }

const film_to_even = """
  0 42 83 125 167 209 250 292 334 375 417 459 500 542 584 626 667 709 751 792 834 876 918 959
  1001 1043 1084 1126 1168 1210 1251 1293 1335 1376 1418 1460 1502 1543 1585 1627 1668 1710 1752
  1793 1835 1877 1919 1960 2002 2044 2085 2127 2169 2211 2252 2294 2336 2377 2419 2461 2502 2544
  """

test "film whose halves went to the even tick is one stretch only with either" with scenarios {
  expect_output("--halves either -s stretches", film_to_even, """
    stretch 1: frames 1 to 62, ticks 0 to 2544
      rate: 24000/1001 fps (23.976024)
      offset: 0 ticks
      possible rates: 23.976023 to 23.976024 fps
      halves rounded down: 2

    """)

  expect_output("--halves up -s stretches", film_to_even, """
    stretch 1: frames 1 to 60, ticks 0 to 2461
      rate: 959/40 fps (23.975000)
      offset: 0 - 34/959 ticks
      possible rates: 23.974763 to 23.976024 fps
    stretch 2: frames 61 to 62, ticks 2502 to 2544
      rate: 24 fps
      offset: 2502 ticks
      possible rates: 23.255813 to 24.390244 fps
      also fits: 24000/1001 fps (23.976024), offset 2502 ticks

    """)
}

test "halves that went down are listed after the drops" with scenarios {
  expect_output(
    "--halves either -n 48000",
    "0 21 42 62 83 104 146 167 188 208 229 250 271 292 312 333",
    """
      stretch 1: frames 1 to 16, ticks 0 to 333
        rate: 48 fps
        offset: 0 ticks
        possible rates: 48.000000 to 48.000000 fps
        likely dropped: 1 before frame 7
        halves rounded down: 2 (frames 4, 15)
        times at 48000 ticks a second:
          0
          1000
          2000
          3000
          4000
          5000
          7000
          8000
          9000
          10000
          11000
          12000
          13000
          14000
          15000
          16000

      """,
  )
}

test "a time that's a tick late can pass for a half" with scenarios {
  expect_output(
    "--halves either",
    "0 40 81 120 160 202 240 280",
    """
      stretch 1: frames 1 to 5, ticks 0 to 160
        rate: 25 fps
        offset: 0 + 1/2 ticks
        possible rates: 25.000000 to 25.000000 fps
        halves rounded down: 4 (frames 1, 2, 4, 5)
        times at 90000 ticks a second:
          45
          3645
          7245
          10845
          14445
      stretch 2: frames 6 to 8, ticks 202 to 280
        rate: 1000/39 fps (25.641026)
        offset: 202 - 1/2 ticks
        possible rates: 25.641025 to 25.641026 fps
        halves rounded down: 1 (frame 7)
        times at 90000 ticks a second:
          18135
          21645
          25155

      """,
  )
}

test "with either, the possible rates may have no upper end" with scenarios {
  expect_output(
    "--halves either -s stretches",
    "5 5 4",
    """
      stretch 1: frames 1 to 2, ticks 5 to 5
        rate: 1000 fps
        offset: 5 - 1/2 ticks
        possible rates: 1000.000000 fps or more
        halves rounded down: 1
      stretch 2: frame 3 alone, at tick 4

      """,
  )
}

test "a rate and an offset at the ends of their ranges may be chosen" with scenarios {
  expect_output(
    "--halves either",
    "0 39",
    """
      stretch 1: frames 1 to 2, ticks 0 to 39
        rate: 25 fps
        offset: 0 - 1/2 ticks
        possible rates: 25.000000 to 26.315790 fps
        halves rounded down: 1 (frame 2)
        times at 90000 ticks a second:
          -45
          3555

      """,
  )
}

test "new times round halves up, whichever way the timestamps did" with scenarios {
  times = "-188 -167 -146 -125 -104 -83 -63 -42 -21 0 21 42 63 83 104 125 146 167 188"
  new_times = "-187 -167 -146 -125 -104 -83 -62 -42 -21 0 21 42 63 83 104 125 146 167 188\n"
  expect_output("--halves either -s times -n 1000", times, new_times.replace(" ", "\n"))
}
