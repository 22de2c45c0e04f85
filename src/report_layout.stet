// What a report is made of. Only claims use this.
part of report

// Whether each has the stretch that `first_stretch` finds after those before it, snapped just when
// that was asked for, and that stretch's lines about rates.
spec fn are_sections_of(sections: [Section], times: [Time], settings: Settings) -> Bool {
  every at, section in sections {
    section.follows(sections[..at])
      and section.done < times.size
      and section.stretch
        == if settings.snap {
          first_stretch(times[section.done..], settings.ticks, settings.halves).snapped()
        } else {
          first_stretch(times[section.done..], settings.ticks, settings.halves)
        }
      and (settings.show == :times or section.rate_lines == rates_text(section.stretch))
  }
}

spec fn Section.times(self) -> [Time] { @stretch.frames.map(frame => frame.time) }

spec fn Section.follows(self, earlier: [Section]) -> Bool {
  @number == earlier.size + 1 and @done == frames_in(earlier)
}

spec fn frames_in(sections: [Section]) -> Int {
  sections.sum(section => section.stretch.frames.size)
}

spec fn Section.text(self, settings: Settings) -> [u8] {
  frames = @stretch.frames
  findings = @findings(settings.show)
  match settings.show {
    :all => findings
      + "  times at {settings.new_ticks} ticks a second:\n".bytes
      + time_lines(@stretch.timing, frames, settings.new_ticks, "    ")
    :stretches => findings
    :times => time_lines(@stretch.timing, frames, settings.new_ticks, "")
  }
}

// All that comes before its new times.
spec fn Section.findings(self, show: Show) -> [u8] {
  frames = @stretch.frames
  @heading()
    + @rate_lines.bytes
    + drop_lines(frames, @done, frames.size)
    + halves_line(@stretch, @done, show)
}

spec fn Section.heading(self) -> [u8] {
  times = @times()
  first = times.first() else return []
  if times.size == 1 {
    return "stretch {@number}: frame {@done + 1} alone, at tick {first}\n"
  }

  "stretch {@number}: frames {@done + 1} to {@done + times.size}, ".bytes
    + "ticks {first} to {times[times.size - 1]}\n".bytes
}

// A line for each of the first `count` frames that comes after empty slots.
spec fn drop_lines(frames: [Frame], done: Int, count: Int) -> [u8] {
  if not 2 <= count <= frames.size { return [] }
  earlier = drop_lines(frames, done, count - 1)
  empty = frames[count - 1].slot - frames[count - 2].slot - 1
  if empty <= 0 { return earlier }
  earlier + "  likely dropped: {empty} before frame {done + count}\n".bytes
}

// A line about the frames that are exactly half a tick after their timestamps, if there are any.
spec fn halves_line(stretch: Stretch, done: Int, show: Show) -> [u8] {
  clock = stretch.timing.clock()
  count = stretch.frames.count(frame => clock.is_half_after(frame.slot, frame.time))
  if count == 0 { return [] }
  start = "  halves rounded down: {count}".bytes
  if show != :all { return start + ['\n'] }
  noun = if count == 1 { " (frame ".bytes } else { " (frames ".bytes }
  start + noun + half_numbers(stretch, done, stretch.frames.size) + [')', '\n']
}

// The numbers of those that are among the first `count` frames, in order, with commas between.
spec fn half_numbers(stretch: Stretch, done: Int, count: Int) -> [u8] {
  if not 1 <= count <= stretch.frames.size { return [] }
  earlier = half_numbers(stretch, done, count - 1)
  frame = stretch.frames[count - 1]
  if not stretch.timing.clock().is_half_after(frame.slot, frame.time) { return earlier }
  if earlier.is_empty() { return signed_decimal(done + count) }
  earlier + ", ".bytes + signed_decimal(done + count)
}

// A line for each frame, with its new time.
spec fn time_lines(timing: Timing, frames: [Frame], new_ticks: Int, indent: [u8]) -> [u8] {
  frames.flat_map(frame => line(indent, timing.new_time(frame.slot, new_ticks)))
}

spec fn line(indent: [u8], number: Int) -> [u8] { indent + signed_decimal(number) + ['\n'] }
