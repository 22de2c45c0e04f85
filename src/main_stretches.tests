// Where the report's stretches end, and which frames it calls dropped.
import server/scenarios
import ./main { expect_output }

test "the next recording neither makes a slower rate into drops nor hides a drop" with scenarios {
  expect_output(
    "-s stretches",
    "0 40 80 120 160 200 280 360 440 520 0 40 80 120 200 0 100 200",
    """
      stretch 1: frames 1 to 6, ticks 0 to 200
        rate: 25 fps
        offset: 0 ticks
        possible rates: 24.875621 to 25.125629 fps
      stretch 2: frames 7 to 10, ticks 280 to 520
        rate: 25/2 fps (12.500000)
        offset: 280 ticks
        possible rates: 12.448132 to 12.552302 fps
      stretch 3: frames 11 to 15, ticks 0 to 200
        rate: 25 fps
        offset: 0 ticks
        possible rates: 24.875621 to 25.125629 fps
        likely dropped: 1 before frame 15
      stretch 4: frames 16 to 18, ticks 0 to 200
        rate: 10 fps
        offset: 0 ticks
        possible rates: 9.950248 to 10.050252 fps

      """,
  )
}

test "a pause can pass for drops, and pull the rate off a standard one" with scenarios {
  times = List.filled_by(200, n => "{if n < 100 { 40 * n } else { 40 * n + 2001 }}").join(" ")
  expect_output("-s stretches --snap", times, """
    stretch 1: frames 1 to 200, ticks 0 to 9961
      rate: 4999/200 fps (24.995000)
      offset: 0 - 2462/4999 ticks
      possible rates: 24.994980 to 25.000000 fps
      likely dropped: 50 before frame 101

    """)
}

test "the times may be as far apart as the limits allow, or not apart at all" with scenarios {
  expect_output(
    "-t 1 -n 1000 -",
    "-4000000000000000000 4000000000000000000 5 5",
    """
      stretch 1: frames 1 to 2, ticks -4000000000000000000 to 4000000000000000000
        rate: 1/8000000000000000000 fps (0.000000)
        offset: -4000000000000000000 ticks
        possible rates: 0.000000 to 0.000001 fps
        times at 1000 ticks a second:
          -4000000000000000000000
          4000000000000000000000
      stretch 2: frames 3 to 4, ticks 5 to 5
        rate: 2 fps
        offset: 5 - 1/2 ticks
        possible rates: above 1.000000 fps
        also fits: 24000/1001 fps (23.976024), offset 5 ticks
        also fits: 24 fps, offset 5 ticks
        also fits: 25 fps, offset 5 ticks
        also fits: 30000/1001 fps (29.970030), offset 5 ticks
        also fits: 30 fps, offset 5 ticks
        also fits: 48000/1001 fps (47.952048), offset 5 ticks
        also fits: 48 fps, offset 5 ticks
        also fits: 50 fps, offset 5 ticks
        also fits: 60000/1001 fps (59.940060), offset 5 ticks
        also fits: 60 fps, offset 5 ticks
        also fits: 100 fps, offset 5 ticks
        also fits: 120000/1001 fps (119.880120), offset 5 ticks
        also fits: 120 fps, offset 5 ticks
        times at 1000 ticks a second:
          4500
          5000

      """,
  )
}
