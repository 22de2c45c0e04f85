import ./clips { film }

fn report(times: [Time], ticks_per_second: TicksPerSecond = 1000) -> Text {
  var output = List<u8>()
  write(times, ticks_per_second, bytes => output.extend(bytes))
  output.into_text() else panic("the report isn't UTF-8")
}

expect report(film(1, 18_001)) == """
  stretch 1: frames 1 to 18000, ticks 42 to 750750
    rate: 24000/1001 fps (23.976024)
    offset: 42 - 7/24 ticks
    possible rates: 23.976022 to 23.976026 fps

  """

expect report([0, 40, 80, 7, 5, 5]) == """
  stretch 1: frames 1 to 3, ticks 0 to 80
    rate: 25 fps
    offset: 0 ticks
    possible rates: 24.691358 to 25.316456 fps
  stretch 2: frame 4 alone, at tick 7
  stretch 3: frames 5 to 6, ticks 5 to 5
    rate: 1001 fps
    offset: 5 - 500/1001 ticks
    possible rates: above 1000.000000 fps

  """

expect report([500, 0, 40, 80, 120, 200, 240, 360, 400])
  .ends_with("fps\n  likely dropped: 1 before frame 6\n  likely dropped: 2 before frame 8\n")

expect report([-67, -33, 0]).contains("offset: -67 + 1/3 ticks\n")

test "any times at any tick rate give a report" (times: List<Time>, ticks: TicksPerSecond) {
  expect report(times, ticks).is_empty() == times.is_empty()
  expect report(times.sorted(), ticks).is_empty() == times.is_empty()
}
