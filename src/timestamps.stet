// Reads a clip's timestamps, which are whole numbers of ticks, one on each line.
import ./frames { Time, max_frames }

pub table Problem | message: LogLine {
  not_a_time      | "expected a whole number of ticks, from -4e18 to 4e18"
  too_many        | "there are more than 500,000,000 frames"
}

// Adds the line's time, unless it's blank or a comment.
pub fn read_line(edit times: List<Time>, line: [u8], frame_limit: Size = max_frames) {
  text = line.trim()
  if text.is_empty() or text[0] == '#' { return }
  number = text.to_int() else fail Problem.not_a_time
  time = Time.of(number) else fail Problem.not_a_time
  if times.size >= frame_limit { fail Problem.too_many }
  times.push(time)
}
