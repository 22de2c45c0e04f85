// Reads a clip's timestamps, which are whole numbers of ticks, one on each line.
must not panic

import ./frames { Time, max_frames }

pub table Problem | message: LogLine {
  not_a_time      | "expected a whole number of ticks, from -4e18 to 4e18"
  too_many        | "there are more than 500,000,000 frames"
}

// Adds the line's time, unless it's blank or a comment.
pub fn read_line(edit times: List<Time>, line: [u8], frame_limit: Size = max_frames) {
  spec is_skipped = line.trim().size == 0 or line.trim()[0] == '#'
  spec written = parsed_int(line.trim())
  spec is_time =
    written is some(ticks) and -4_000_000_000_000_000_000 <= ticks <= 4_000_000_000_000_000_000

  // Any other line adds the number that's on it, or is refused. None is lost.
  claim if is_skipped or fails {
    times == old times
  } else {
    written is some(ticks) and times == old times + [ticks]
  }

  claim fails == (not is_skipped and (not is_time or (old times).size >= frame_limit))

  text = line.trim()
  if text.is_empty() or text[0] == '#' { return }
  number = text.to_int() else fail Problem.not_a_time
  time = Time.of(number) else fail Problem.not_a_time
  if times.size >= frame_limit { fail Problem.too_many }
  times.push(time)
}
