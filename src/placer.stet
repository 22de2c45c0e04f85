// Gives each of a clip's frames a place on a timeline. Places are numbered from 0.
must not panic

import ./frames { Frame, Halves, TicksPerSecond, Time, max_frames }
import ./stretches { Stretch, first_stretch }
import ./timeline_rate { TimelineRate }
import ./timing { Timing }

pub data Settings { rate: TimelineRate, ticks: TicksPerSecond, halves: Halves }

// A place, and the timestamp that it stands for.
pub data Origin { place: i128, time: Time }

// Goes through a clip one frame at a time. `place` is where the frame at `done + at` goes, counting
// from 0, and that frame is at `at` in its stretch.
pub type Placer {
  settings: Settings,
  stretch: Stretch,
  timing: Timing,
  done: Size,
  at: Size,
  origin: Origin,
  pub readonly place: i128,
}

// Begins with the clip's first frame.
pub fn Placer.new(times: [Time], settings: Settings) -> Placer {
  proved require 0 < times.size <= max_frames

  stretch = first_stretch(times, settings.ticks, settings.halves)
  timing = stretch.timing_preferring(settings.rate.rate())
  origin = Origin { place: 0, time: times[0] }
  Placer { settings, stretch, timing, done: 0, at: 0, origin, place: 0 }
}

// Moves on to the next frame of the same clip.
pub fn Placer.advance(edit self, times: [Time]) {
  proved require @done + @at + 1 < times.size <= max_frames

  previous = @stretch.frames[@at]
  @at += 1
  if @at == @stretch.frames.size {
    @done += @at
    @at = 0
    @stretch = first_stretch(times[@done..], @settings.ticks, @settings.halves)
    @timing = @stretch.timing_preferring(@settings.rate.rate())
  }

  frame = @stretch.frames[@at]
  if frame.time < previous.time {
    @place += 1
    @origin = Origin { place: @place, time: frame.time }
    return
  }

  dropped = if @at == 0 { 0 } else { frame.slot - previous.slot - 1 }
  in_step = @place + 1 + dropped - @origin.place
  @place = max(@place, @origin.place + @settings.settle(in_step, @timing, frame, @origin.time))
}

// Returns `in_step` if that's at most 0.7 of a place from the frame's exact time, and otherwise the
// nearest place, with halves going up. Both count from the place that stands for `since`.
fn Settings.settle(self, in_step: i128, timing: Timing, frame: Frame, since: Time) -> i128 {
  // In these units, a tenth of a place is whole, so the rounding can't change a comparison.
  (down, up) = timing.elapsed(frame, since, u32(10 * @rate.frames))
  tenth = @rate.seconds * @ticks
  if (10 * in_step - 7) * tenth <= down and up <= (10 * in_step + 7) * tenth { return in_step }
  (down + 5 * tenth).floor_div(10 * tenth)
}
