// Gives each of a clip's frames a place on a timeline. Places are numbered from 0.
must not panic

part placer_lemmas, placer_rules

import ./fraction { Ratio }
import ./frames { Frame, Halves, TicksPerSecond, Time, max_frames, max_time }
import ./steady { SteadyClock }
import ./stretches { Stretch, first_stretch }
import ./timeline_rate { TimelineRate }
import ./timing { Timing }

pub data Settings { rate: TimelineRate, ticks: TicksPerSecond, halves: Halves }

// Whether a tick is one place, and halves go up. Then a clip at the timeline's rate steps by
// exactly a tick, so any other step shows just where frames were lost or added.
fn Settings.ticks_are_places(self) -> Bool {
  @halves == :up and @rate.frames == @ticks * @rate.seconds
}

// A place, and the timestamp that it stands for.
pub data Origin { place: Place, time: Time }

// A clip spans less than this many places before it goes backward.
const max_span: i128 = 1_000_000_000_000_000_000_000
const max_place: i128 = max_span * max_frames

pub type Place = i128 where 0 <= it <= max_place

// Goes through a clip one frame at a time. `place` is where the frame at `done + at` goes, counting
// from 0, and that frame is at `at` in its stretch.
pub type Placer {
  pub readonly settings: Settings,
  pub readonly stretch: Stretch,
  pub readonly timing: Timing,
  pub readonly done: Size,
  pub readonly at: Size,
  pub readonly origin: Origin,
  pub readonly place: Place,
}
  claim @at < @stretch.frames.size <= max_frames - @done
  claim every at in 1..@stretch.frames.size {
    @stretch.frames[at - 1].slot < @stretch.frames[at].slot
  }
  claim @timing.ticks_per_second == @settings.ticks
  claim @timing.clock().explains(@stretch.frames, @settings.halves)
  claim @origin.place <= @place <= (@done + @at) * max_span
  // Sound stays in sync.
  claim @settings.is_in_sync(@place - @origin.place, @stretch.frames[@at].time - @origin.time)
  // Where a tick is one place and halves go up, a frame is at its timestamp's place.
  claim if @settings.rate.frames == @settings.ticks * @settings.rate.seconds
      and @settings.halves == :up {
        @place - @origin.place == @stretch.frames[@at].time - @origin.time
      }

// Begins with the clip's first frame.
pub fn Placer.new(times: [Time], settings: Settings) -> Placer {
  proved require 0 < times.size <= max_frames
  claim result.is_first(times, settings) and result.is_in(times)
  claim result.stretch == first_stretch(times, settings.ticks, settings.halves)
  claim result.timing == result.stretch.timing_preferring(settings.rate.rate())
  claim if settings.is_kept_by(times) { result.is_steady(times) }

  stretch = first_stretch(times, settings.ticks, settings.halves)
  timing = stretch.timing_preferring(settings.rate.rate())
  origin = Origin { place: 0, time: times[0] }
  Placer { settings, stretch, timing, done: 0, at: 0, origin, place: 0 }
}

// Moves on to the next frame of the same clip.
pub fn Placer.advance(edit self, times: [Time]) {
  proved require @done + @at + 1 < times.size <= max_frames, @is_in(times)
  claim @is_in(times) and @follows(old self) and old @place <= @place
  claim if @at == 0 {
    @stretch == first_stretch(times[@done..], @settings.ticks, @settings.halves)
      and @timing == @stretch.timing_preferring(@settings.rate.rate())
  }

  claim if (old self).is_steady(times) { @is_steady(times) }
  claim if @settings.is_nearly_kept_by(times) and (old self).is_in_step(times) {
    @is_in_step(times)
  }

  previous = @stretch.frames[@at]
  @at += 1
  if @at == @stretch.frames.size {
    @done += @at
    @at = 0
    @stretch = first_stretch(times[@done..], @settings.ticks, @settings.halves)
    @timing = @stretch.timing_preferring(@settings.rate.rate())
  }

  frame = @stretch.frames[@at]
  if frame.time < previous.time {
    @place += 1
    @origin = Origin { place: @place, time: frame.time }
    return
  }

  if @settings.ticks_are_places() {
    prove if (old self).is_steady(times) { frame.time == previous.time + 1 } by {
      steady_ticks_are_slots(@timing, previous, frame)
    }

    proof ticks_leave_no_jitter(@settings, @done + @at, frame.time - @origin.time)
    @place += frame.time - previous.time
    return
  }

  dropped = if @at == 0 { 0 } else { frame.slot - previous.slot - 1 }
  next = @place + 1 - @origin.place
  proof span_is_limited(@settings, @place - @origin.place, previous.time - @origin.time)
  prove if (old self).is_steady(times) {
    is_near(next, @settings.position(@timing.clock(), frame.slot, @origin.time))
  } by {
    steady_is_near(@settings, @timing, @origin.time, next)
  }

  prove if @settings.is_nearly_kept_by(times) and (old self).is_in_step(times) {
    is_near(next, @settings.position(@timing.clock(), frame.slot, @origin.time))
  } by {
    jitter_is_near(@settings, @timing.clock(), frame, @origin.time, next)
  }

  settled = @settings.settle(next, next + dropped, @timing, frame, @origin.time)
  proof span_is_limited(@settings, settled, frame.time - @origin.time)
  proof later_is_in_sync(
    @settings,
    @place - @origin.place,
    previous.time - @origin.time,
    settled,
    frame.time - @origin.time,
  )
  @place = max(@place, @origin.place + settled)
}

// Returns the first of `next` and `after_drops` that's at most 0.7 of a place from the frame's
// exact time, or else the nearest place, with halves going up. All count from the place that stands
// for `since`.
fn Settings.settle(
  self,
  next: i128,
  after_drops: i128,
  timing: Timing,
  frame: Frame,
  since: Time,
) -> i128 {
  proved require timing.clock().stamps(frame.slot, frame.time, :either)
  proved require 0 < next <= after_drops <= 2 * max_span
  spec exact = @position(timing.clock(), frame.slot, since)
  claim result
    == if is_near(next, exact) {
      next
    } else if is_near(after_drops, exact) {
      after_drops
    } else {
      nearest(exact)
    }

  claim @is_in_sync(result, frame.time - since)

  // In these units, a tenth of a place is whole, so the rounding can't change a comparison.
  (down, up) = timing.elapsed(frame, since, u32(10 * @rate.frames))
  tenth = @rate.seconds * @ticks
  proof rounding_changes_nothing(exact, timing.clock().scale, tenth, down, up, next)
  proof rounding_changes_nothing(exact, timing.clock().scale, tenth, down, up, after_drops)
  for place in [next, after_drops] {
    if (10 * place - 7) * tenth <= down and up <= (10 * place + 7) * tenth { return place }
  }

  (down + 5 * tenth).floor_div(10 * tenth)
}
