import random
import ./clips { recording, two_recordings }
import ./frames { max_time }
import ./standards { standard_rates }

fn places(
  rate: Str,
  times: [Time],
  ticks: TicksPerSecond = 1000,
  halves: Halves = :up,
) -> List<i128> {
  settings = TimelineSettings {
    rate: StandardRate.read(rate) else panic("that isn't a rate"),
    ticks,
    halves,
  }

  var placer = Placer(times, settings), found: List<i128> = [placer.place]
  for _ in 1..times.size {
    placer.advance(times)
    found.push(placer.place)
  }

  found
}

expect places("25", [7]) == [0]

// A likely drop leaves its place empty, and a repeated timestamp shares one.
expect places("25", [0, 40, 80, 160, 200, 200]) == [0, 1, 2, 4, 5, 5]

// A frame stays in step until it's more than 0.7 of a place out, on either side.
expect places("25", [0, 6800], 100_000) == [0, 1]
expect places("25", [0, 6801], 100_000) == [0, 2]
expect places("25", [0, 1200], 100_000) == [0, 1]
expect places("25", [0, 1199], 100_000) == [0, 0]

// Out of step, a half goes up.
expect places("25", [0, 10_000], 100_000) == [0, 3]
expect places("25", [0, 9999], 100_000) == [0, 2]

// The third frame is nearest to place 0, but the second has already left it.
expect places("25", [0, 1200, 1300], 100_000) == [0, 1, 1]

// After a time that goes backward, places are counted from that frame.
expect places("25", [500, 540, 13, 53, 213]) == [0, 1, 2, 3, 7]

// Where a tick is longer than a place, the first place stands for the first frame's exact time.
// That's 0.48 of a second early here, so a frame at 10 seconds is 262 places on.
expect places("25", List<Time>.filled_by(51, n => if n < 50 { n / 25 } else { 10 }), 1)[50] == 262

// If the first stretch has another rate, it still stands for the timestamp.
expect places("25", [0, 0, 1, 1, 2, 2, 3, 3], 1) == [0, 0, 13, 25, 38, 50, 63, 75]

test "places don't have to fit in 64 bits" {
  span: i128 = 960_000_000_000_000_000_000
  expect places("120", [-max_time, max_time, -max_time, max_time], 1)
    == [0, span, span + 1, 2 * span + 1]
}

test "a clip that kept the timeline's rate stays in step" (halves: Halves, from: u16) {
  for rate in standard_rates {
    (frames, seconds) = (rate.frames, Int(rate.seconds))
    whole = frames.ceil_div(seconds)
    for ticks in [1, 10, whole - 1, whole, 1000, 90_000] {
      times = recording(frames, seconds, ticks, from, Int(from) + 50)
      expect places(rate.text(), times, ticks, halves) == List.filled_by(50, n => i128(n))
    }
  }
}

test "jitter of up to 0.7 of a place, less half a tick, moves no frame" (
  seed: u64,
  halves: Halves,
) {
  var rng = random.new(seed)
  for rate in standard_rates {
    (frames, seconds) = (rate.frames, Int(rate.seconds))
    for ticks in [600, 1000, 90_000] {
      // These are in tenths of a tick, over `frames`.
      place = 10 * seconds * ticks
      jitter = 7 * seconds * ticks - 5 * frames
      var times: List<Time> = [rng.between(-1000, 1000)]
      for n in 1..40 {
        earliest = max(times[0] + (n * place - jitter).ceil_div(10 * frames), times[n - 1])
        latest = times[0] + (n * place + jitter) / (10 * frames)
        times.push(earliest + rng.below(latest - earliest + 1))
      }

      expect places(rate.text(), times, ticks, halves) == List.filled_by(40, n => i128(n))
    }
  }
}

test "where a tick is a place, the places step as the timestamps do" (seed: u64) {
  var rng = random.new(seed), times: List<Time> = [0], expected: List<i128> = [0]
  for n in 0..200 {
    step = if rng.below(20) == 0 { rng.between(-3, 6) } else { 1 }
    times.push(times[n] + step)
    expected.push(expected[n] + if step < 0 { 1 } else { step })
  }

  for rate in standard_rates {
    if rate.seconds == 1 { expect places(rate.text(), times, rate.frames) == expected }
  }
}

test "the next recording moves none of this one's frames" (seed: u64, halves: Halves) {
  (first, second) = two_recordings(seed)
  for rate in ["23.976", "25", "30", "60"] {
    for ticks in [25, 1000, 1100] {
      expect places(rate, first + second, ticks, halves)[..first.size]
        == places(rate, first, ticks, halves)
    }
  }
}

test "a minute of shaky 29.97 footage stutters just twice at 30 fps" {
  times = recording(30000, 1001, 1000, 0, 1798)
  shaky = List<Time>.filled_by(times.size, n => times[n] + [0, 1, -1, 0, -1, 1, 1][n * n % 11 % 7])
  found = places("30", shaky)
  expect List.filled_by(found.size - 1, n => found[n + 1] - found[n]).filter(step => step != 1)
    == [2, 2]
}
