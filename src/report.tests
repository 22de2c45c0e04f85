import system { FakeStdout }
import ./clips { film, recording }

with Stdout, Console = FakeStdout.new()

fn report(times: [Time], ticks: TicksPerSecond = 1000, halves: Halves = :up) -> Text {
  written(times, Settings { ticks, new_ticks: 1, show: :stretches, halves })
}

fn new_times(times: [Time], ticks: TicksPerSecond, new_ticks: TicksPerSecond) -> Text {
  written(times, Settings { ticks, new_ticks, show: :times, halves: :up })
}

fn as_lines(times: [Time]) -> Text { times.map(time => "{time}\n").join("") }

fn written(times: [Time], settings: Settings) -> Text {
  before = Stdout.out.size
  _ = write(times, settings)
  Stdout.out[before..].utf8() else panic("the report isn't UTF-8")
}

expect report(film(1, 18_001)) == """
  stretch 1: frames 1 to 18000, ticks 42 to 750750
    rate: 24000/1001 fps (23.976024)
    offset: 42 - 7/24 ticks
    possible rates: 23.976022 to 23.976026 fps

  """

expect report(film(0, 240)) == """
  stretch 1: frames 1 to 240, ticks 0 to 9968
    rate: 2997/125 fps (23.976000)
    offset: 0 ticks
    possible rates: 23.975916 to 23.976139 fps
    also fits: 24000/1001 fps (23.976024), offset 0 ticks

  """

expect report([0, 40, 80, 7, 5, 5]) == """
  stretch 1: frames 1 to 3, ticks 0 to 80
    rate: 25 fps
    offset: 0 ticks
    possible rates: 24.691358 to 25.316456 fps
  stretch 2: frame 4 alone, at tick 7
  stretch 3: frames 5 to 6, ticks 5 to 5
    rate: 1001 fps
    offset: 5 - 500/1001 ticks
    possible rates: above 1000.000000 fps

  """

expect report([500, 0, 40, 80, 120, 200, 240, 360, 400])
  .ends_with("fps\n  likely dropped: 1 before frame 6\n  likely dropped: 2 before frame 8\n")

expect report([-67, -33, 0]).contains("offset: -67 + 1/3 ticks\n")

test "any times at any tick rate give a report" (
  times: List<Time>,
  ticks: TicksPerSecond,
  halves: Halves,
) {
  expect report(times, ticks, halves).is_empty() == times.is_empty()
  expect report(times.sorted(), ticks, halves).is_empty() == times.is_empty()
}

// Halves are numbered through the clip, and a dropped frame has no number.
expect written([900, 0, 40, 81, 161, 200], Settings {
  ticks: 1000,
  new_ticks: 1,
  show: :all,
  halves: :either,
}).contains("before frame 5\n  halves rounded down: 3 (frames 2, 3, 6)\n  times at")

// Where no half went down, there's no line about them.
expect report([0, 40, 80], halves: :either) == report([0, 40, 80])

test "a list of halves that's longer than a chunk is printed whole" {
  times = List<Time>.filled_by(20_000, n => 40 * n + Int(n == 2))
  numbers = List.filled_by(20_000, n => n + 1).filter(n => n != 3).map(n => "{n}").join(", ")
  expect written(times, Settings { ticks: 1000, new_ticks: 1, show: :all, halves: :either })
    .contains("fps\n  halves rounded down: 19999 (frames {numbers})\n  times at")
}

// The times are the original recording's, and not the rounded ones scaled up.
expect new_times(film(7, 18_007), 1000, 90_000)
  == as_lines(recording(24000, 1001, 90_000, 7, 18_007))

// A dropped frame gets no time, and a frame on its own keeps its timestamp's moment.
expect new_times([0, 33, 67, 133, -5], 1000, 300) == "0\n10\n20\n40\n-1\n"

// Where a timestamp repeats between stretches, the new times can step back. See README.md's Limits.
expect new_times([0, 33, 67, 100, 133, 133, 166, 200], 1000, 90_000)
  == as_lines([0, 3000, 6000, 9000, 12_000, 11_970, 14_970, 17_970])

// A new time needn't fit in 64 bits.
expect new_times([-4_000_000_000_000_000_000], 1, 1000) == "-4000000000000000000000\n"

test "on the same clock, the new times are the old ones" (
  times: List<Time>,
  ticks: TicksPerSecond,
) {
  expect new_times(times, ticks, ticks) == as_lines(times)
  expect new_times(times.sorted(), ticks, ticks) == as_lines(times.sorted())
}
