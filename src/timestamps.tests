fn read_lines(lines: [Str], frame_limit: Size = max_frames) -> List<Time> {
  var times = List<Time>()
  for line in lines { read_line(edit times, line, frame_limit) }
  times
}

expect read_lines(["# timestamp format v2", "-42", "", " 0\t", "+42"]) == [-42, 0, 42]
expect read_lines([each("41.7", "1 2", "N/A", "-", "1e3", "5 # five")]) fails :not_a_time
expect read_lines([each("4000000000000000001", "-4000000000000000001")]) fails :not_a_time
expect read_lines(["99999999999999999999"]) fails :not_a_time
expect read_lines(["1", "2", "# end"], frame_limit: 2) == [1, 2]
expect read_lines(["1", "2", "3"], frame_limit: 2) fails :too_many

test "any time reads back" (time: Time) { expect read_lines(["{time}"]) == [time] }
