// Gives each of a clip's frames a place on a timeline. Places are numbered from 0.
must not panic

part placer_cursor, placer_lemmas, placer_rules, placer_whole_clips

import ./fraction { Ratio }
import ./frames { Frame, Halves, TicksPerSecond, Time, max_frames }
import ./steady { SteadyClock }
import ./stretches { Stretch, first_stretch, never_goes_backward }
import ./standards { StandardRate }
import ./timing { Timing }

pub data TimelineSettings { rate: StandardRate, ticks: TicksPerSecond, halves: Halves }

// Whether a tick is one place, and halves go up. Then a clip at the timeline's rate steps by
// exactly a tick, so any other step shows just where frames were lost or added.
fn TimelineSettings.ticks_are_places(self) -> Bool {
  claim result == @places_by_timestamp()

  @halves == :up and @rate.frames == @ticks * Int(@rate.seconds)
}

// Whether a tick is longer than a place.
fn TimelineSettings.ticks_are_long(self) -> Bool {
  claim result == @has_long_ticks()

  @rate.frames > @ticks * Int(@rate.seconds)
}

// The placer measures time in subticks, which are small enough that a tick and a tenth of a place
// are each a whole number of them.
fn TimelineSettings.subticks_per_tick(self) -> u32 { u32(10 * @rate.frames) }
fn TimelineSettings.subticks_per_tenth(self) -> Int { @ticks * Int(@rate.seconds) }

// The place that others are counted from. It stands for a timestamp plus a few subticks.
pub data Origin { place: Place, time: Time, subticks: Subticks = 0 }
type Subticks = Int where -600_000 <= it <= 600_000  // That's half a tick at 120000/1001.

// Returns the origin for a frame that places are counted from. Where a tick is longer than a place,
// the frame's timestamp can be many places from when it was taken.
fn TimelineSettings.origin(self, place: Place, timing: Timing, frame: Frame) -> Origin {
  proved require timing.clock().stamps(frame.slot, frame.time, :either)
  claim result.place == place and @stands_for(result, timing, frame)
  claim @is_in_sync(0, frame.time, result)

  if not @ticks_are_long() or timing.rate != @rate { return Origin { place, time: frame.time } }

  // At the timeline's own rate, this is whole.
  (subticks, _) = timing.elapsed(frame, frame.time, @subticks_per_tick())
  spec clock = timing.clock()
  prove subticks == 5 * (clock.start + frame.slot * clock.period - frame.time * clock.scale)
  Origin { place, time: frame.time, subticks: Int(subticks) }
}

// A clip spans less than this many places before it goes backward.
const max_span: i128 = 1_000_000_000_000_000_000_000
const max_place: i128 = max_span * max_frames

pub type Place = i128 where 0 <= it <= max_place

// Goes through a clip one frame at a time. `place` is where the cursor's frame goes.
pub type Placer {
  pub readonly settings: TimelineSettings,
  pub readonly cursor: Cursor,
  pub readonly origin: Origin,
  pub readonly place: Place,
}
  claim @cursor.timing.ticks_per_second == @settings.ticks
  claim @cursor.stretch.halves == @settings.halves
  claim @origin.place <= @place <= @cursor.index() * max_span
  // Sound stays in sync.
  claim @settings.is_in_sync(@place - @origin.place, @frame().time, @origin)
  // Where a tick is one place and halves go up, a frame is at its timestamp's place.
  claim if @settings.places_by_timestamp() {
    @place - @origin.place == @frame().time - @origin.time
  }

// Begins with the clip's first frame.
pub fn Placer.new(times: [Time], settings: TimelineSettings) -> Placer {
  proved require 0 < times.size <= max_frames
  claim result.is_first(times, settings) and result.cursor.is_in(times)
  claim result.cursor.has_reported_stretch(times, settings)
  claim if settings.is_whole_clip(times) { result.is_playing_whole(times) } by {
    whole_clip_begins(result, times, settings)
  }

  cursor = Cursor(times, 0, settings)
  origin = settings.origin(0, cursor.timing, cursor.frame())
  Placer { settings, cursor, origin, place: 0 }
}

// Moves on to the next frame of the same clip, and places it.
pub fn Placer.advance(edit self, times: [Time]) {
  proved require @cursor.index() + 1 < times.size <= max_frames, @cursor.is_in(times)
  claim @cursor.is_in(times) and @follows(old self) and old @place <= @place
  claim if @cursor.at == 0 { @cursor.has_reported_stretch(times, @settings) }
  claim if (old self).is_playing_whole(times) { @is_playing_whole(times) } by {
    perfect_clip_goes_on(old self, self, times)
    jittery_clip_goes_on(old self, self, times)
  }

  previous = @cursor.frame()
  @cursor.advance(times, @settings)
  frame = @cursor.frame()
  if frame.time < previous.time {
    // A new recording plays straight on, and places are counted from here.
    @place += 1
    @origin = @settings.origin(@place, @cursor.timing, frame)
  } else if @settings.ticks_are_places() {
    @place += frame.time - previous.time
  } else {
    // The frame goes near its exact time, but never before the previous one.
    spec places = @place - @origin.place
    proof span_is_limited(@settings, places, previous.time, @origin)
    next = @place + 1 - @origin.place
    dropped = if @cursor.at == 0 { 0 } else { frame.slot - previous.slot - 1 }
    settled = @settings.settle(next, next + dropped, @cursor.timing, frame, @origin)
    proof span_is_limited(@settings, settled, frame.time, @origin)
    proof later_is_in_sync(@settings, places, previous.time, settled, frame.time, @origin)
    @place = max(@place, @origin.place + settled)
  }
}

// Returns the first of `next` and `after_drops` that's at most 0.7 of a place from the frame's
// exact time, or else the nearest place, with halves going up. All count from the origin's place.
fn TimelineSettings.settle(
  self,
  next: i128,
  after_drops: i128,
  timing: Timing,
  frame: Frame,
  origin: Origin,
) -> i128 {
  proved require timing.clock().stamps(frame.slot, frame.time, :either)
  proved require 0 < next <= after_drops <= 2 * max_span
  spec exact = @position(timing.clock(), frame.slot, origin)
  claim result
    == if is_near(next, exact) {
      next
    } else if is_near(after_drops, exact) {
      after_drops
    } else {
      nearest(exact)
    }

  claim @is_in_sync(result, frame.time, origin)

  // A tenth of a place is whole, so rounding to subticks can't change a comparison.
  elapsed = timing.elapsed(frame, origin.time, @subticks_per_tick())
  (down, up) = (elapsed.0 - origin.subticks, elapsed.1 - origin.subticks)
  tenth = @subticks_per_tenth()
  proof rounding_changes_nothing(exact, 10 * timing.clock().scale, tenth, down, up, next)
  proof rounding_changes_nothing(exact, 10 * timing.clock().scale, tenth, down, up, after_drops)
  for place in [next, after_drops] {
    if (10 * place - 7) * tenth <= down and up <= (10 * place + 7) * tenth { return place }
  }

  (down + 5 * tenth).floor_div(10 * tenth)
}
