// The edit lists that --timeline prints.
import server/scenarios
import ./main { expect_output }

test "film with a drop and a repeat has a hold and a skip" with scenarios {
  expect_output(
    "--timeline 23.976 --start 01:00:00:00",
    "0 42 83 125 250 292 292 334 375",
    """
      01:00:00:00 play 1 to 4
      01:00:00:04 hold 4 for 2
      01:00:00:06 play 5
      01:00:00:07 play 7 to 9
      timeline at 24000/1001 fps: length 10, held 2, skipped 1

      """,
  )
}

test "a faster clip skips every other frame, whatever -s and -n say" with scenarios {
  expect_output(
    "--timeline 30 -s times -n 1",
    "0 16 34 49 68 83 101 116 134",
    """
      00:00:00:00 play 1
      00:00:00:01 play 3
      00:00:00:02 play 5
      00:00:00:03 play 7
      00:00:00:04 play 9
      timeline at 30 fps: length 5, held 0, skipped 4

      """,
  )
}

test "a late frame stays in step, and a stray timestamp leaves a long hold" with scenarios {
  expect_output(
    "--timeline 25",
    "0 40 80 148 188 228 272 312 352 9000000352",
    """
      00:00:00:00 play 1 to 6
      00:00:00:06 hold 6 for 1
      00:00:00:07 play 7 to 9
      00:00:00:10 hold 9 for 224999999
      04:00:00:09 play 10
      timeline at 25 fps: length 225000010, held 225000000, skipped 0

      """,
  )
}

test "jitter that passes for a drop loses no frame" with scenarios {
  expect_output(
    "--timeline 120",
    "0 11 19 25 36 43 51 60 68",
    """
      00:00:00:00 play 1 to 9
      timeline at 120 fps: length 9, held 0, skipped 0

      """,
  )
}

// Frames 7 and 13 each come after a drop, but frame 13 is just 0.6 of a place from the next place.
test "a real drop only leaves a hold if the next place is too far off" with scenarios {
  expect_output(
    "--timeline 25",
    "0 40 80 144 184 224 304 344 384 1024 1064 1104 1184 1224",
    """
      00:00:00:00 play 1 to 6
      00:00:00:06 hold 6 for 1
      00:00:00:07 play 7 to 9
      00:00:00:10 hold 9 for 16
      00:00:01:01 play 10 to 14
      timeline at 25 fps: length 31, held 17, skipped 0

      """,
  )
}

test "frames in decoding order are counted as going backward" with scenarios {
  expect_output(
    "--timeline 25",
    "0 120 40 80 240 160 200 360 280 320",
    """
      00:00:00:00 play 1
      00:00:00:01 hold 1 for 2
      00:00:00:03 play 2 to 4
      00:00:00:06 hold 4 for 3
      00:00:00:09 play 5 to 7
      00:00:00:12 hold 7 for 3
      00:00:00:15 play 8 to 10
      timeline at 25 fps: length 18, held 8, skipped 0, backward 3

      """,
  )
}

test "an hour at one tick a frame is held where its frame was lost" with scenarios {
  times = List.filled_by(90_000, n => "{if n < 30_000 { n } else { n + 1 }}").join(" ")
  expect_output("-t 25 --timeline 25", times, """
    00:00:00:00 play 1 to 30000
    00:20:00:00 hold 30000 for 1
    00:20:00:01 play 30001 to 90000
    timeline at 25 fps: length 90001, held 1, skipped 0

    """)
}

test "where a tick is a place, each frame goes at its timestamp's" with scenarios {
  expect_output(
    "-t 25 --timeline 25",
    "0 1 2 4 5 6 7 8 9 10 11 12 13 14 15 15 16 100 101 7 8 10",
    """
      00:00:00:00 play 1 to 3
      00:00:00:03 hold 3 for 1
      00:00:00:04 play 4 to 14
      00:00:00:15 play 16 to 17
      00:00:00:17 hold 17 for 83
      00:00:04:00 play 18 to 21
      00:00:04:04 hold 21 for 1
      00:00:04:05 play 22
      timeline at 25 fps: length 106, held 85, skipped 1, backward 1

      """,
  )
}

test "with either, a missing tick can pass for halves that went both ways" with scenarios {
  expect_output(
    "-t 25 --timeline 25 --halves either",
    "0 1 2 4 5 6 7",
    """
      00:00:00:00 play 1 to 7
      timeline at 25 fps: length 7, held 0, skipped 0

      """,
  )
}

test "a perfect clip in whole seconds keeps its opening frames" with scenarios {
  expect_output("-t 1 --timeline 25", List.filled_by(100, n => "{n / 25}").join(" "), """
    00:00:00:00 play 1 to 100
    timeline at 25 fps: length 100, held 0, skipped 0

    """)
}

test "with two frames to a tick, each recording keeps its first frame" with scenarios {
  expect_output(
    "-t 25 --timeline 50",
    "0 0 1 1 2 2 3 3 0 0 1 1 2 2",
    """
      00:00:00:00 play 1 to 14
      timeline at 50 fps: length 14, held 0, skipped 0, backward 1

      """,
  )
}

test "in whole seconds, one lost frame can cost a clip its opening frames" with scenarios {
  times = List.filled_by(125, n => n).filter(n => n != 50).map(n => "{n / 25}").join(" ")
  expect_output("-t 1 --timeline 25", times, """
    00:00:00:00 play 13 to 89
    00:00:03:02 hold 89 for 1
    00:00:03:03 play 90 to 124
    timeline at 25 fps: length 113, held 1, skipped 12

    """)
}

test "film on a faster timeline is held, across a minute of drop-frame" with scenarios {
  expect_output(
    "--timeline 59.94 --start 00:00:59;52",
    "0 42 83 125 167 209 250 292",
    """
      00:00:59;52 play 1
      00:00:59;53 hold 1 for 2
      00:00:59;55 play 2
      00:00:59;56 hold 2 for 1
      00:00:59;57 play 3
      00:00:59;58 hold 3 for 2
      00:01:00;04 play 4
      00:01:00;05 hold 4 for 1
      00:01:00;06 play 5
      00:01:00;07 hold 5 for 2
      00:01:00;09 play 6
      00:01:00;10 hold 6 for 1
      00:01:00;11 play 7
      00:01:00;12 hold 7 for 2
      00:01:00;14 play 8
      timeline at 60000/1001 fps: length 19, held 11, skipped 0

      """,
  )
}

test "a second at 48000/1001 has 48 labels, up to the hour" with scenarios {
  expect_output(
    "--timeline 48000/1001 --start 00:59:59:40",
    "0 67 133 200 267 333",
    """
      00:59:59:40 play 1
      00:59:59:41 hold 1 for 2
      00:59:59:43 play 2
      00:59:59:44 hold 2 for 2
      00:59:59:46 play 3
      00:59:59:47 hold 3 for 3
      01:00:00:02 play 4
      01:00:00:03 hold 4 for 2
      01:00:00:05 play 5
      01:00:00:06 hold 5 for 2
      01:00:00:08 play 6
      timeline at 48000/1001 fps: length 17, held 11, skipped 0

      """,
  )
}

test "a clock that wraps plays on, and so does the timecode at midnight" with scenarios {
  expect_output(
    "--timeline 30000/1001 --start 23:59:59;27 -t 90000",
    "8589928586 8589931589 0 3003 6006 12012 15015",
    """
      23:59:59;27 play 1 to 5
      00:00:00;02 hold 5 for 1
      00:00:00;03 play 6 to 7
      timeline at 30000/1001 fps: length 8, held 1, skipped 0, backward 1

      """,
  )
}

test "the timeline takes --ticks and --halves, and frames from 100 have three digits"
    with scenarios {
  expect_output(
    "--timeline 120 --start 09:59:59:117 -t 180 --halves either",
    "0 2 3 4 6 8 9 10 15 16",
    """
      09:59:59:117 play 1 to 8
      10:00:00:05 hold 8 for 2
      10:00:00:07 play 9 to 10
      timeline at 120 fps: length 12, held 2, skipped 0

      """,
  )
}
