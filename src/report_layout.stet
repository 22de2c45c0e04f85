// What a report is made of. Only claims use this.
part of report

// One stretch's part of the report. `done` frames of the clip come before it.
pub spec data Section { done: Int, stretch: Stretch, description: [u8] }

spec fn Section.times(self) -> [Time] { @stretch.frames.map(frame => frame.time) }

spec fn frames_in(sections: [Section]) -> Int {
  sections.sum(section => section.stretch.frames.size)
}

spec fn Section.text(self, settings: Settings) -> [u8] {
  section_text(@stretch, @description, settings)
}

spec fn section_text(stretch: Stretch, description: [u8], settings: Settings) -> [u8] {
  match settings.show {
    :all => description
      + "  times at {settings.new_ticks} ticks a second:\n".bytes
      + time_lines(stretch.timing, stretch.frames, settings.new_ticks, "    ")
    :stretches => description
    :times => time_lines(stretch.timing, stretch.frames, settings.new_ticks, "")
  }
}

// A line for each frame, with its new time.
spec fn time_lines(timing: Timing, frames: [Frame], new_ticks: Int, indent: [u8]) -> [u8] {
  frames.flat_map(frame => line(indent, timing.new_time(frame.slot, new_ticks)))
}

spec fn line(indent: [u8], number: Int) -> [u8] { indent + signed_decimal(number) + ['\n'] }
