// Shows that a clip is played whole, at one place for each frame, if it's perfect or only jittery.
// That follows from the rules in placer_rules.stet alone. Only claims use this.
part of placer

// Whether the clip kept the timeline's rate and lost nothing.
pub spec fn TimelineSettings.is_perfect_clip(self, times: [Time]) -> Bool {
  any clock: SteadyClock {
    clock.has_rate(@rate.ratio(), @ticks)
      and every at in 0..times.size { clock.stamps(at, times[at], @halves) }
  }
}

// Whether it's going through a perfect clip at one place for each frame.
pub spec fn Placer.is_playing_perfect_clip(self, times: [Time]) -> Bool {
  @cursor.timing.rate == @settings.rate
    and @cursor.stretch.frames.size == times.size
    and (every at, frame in @cursor.stretch.frames { frame.slot == at })
    and @origin.place == 0
    and is_near(0, @settings.position(@cursor.timing.clock(), 0, @origin))
    and @place == @cursor.at
}

// Whether so many places are within 0.7 of a place, less half a tick, of so many ticks.
spec fn TimelineSettings.is_jitter(self, places: Int, ticks: Int) -> Bool {
  place = @place_length()
  tick = @tick_length()
  10 * (places * place - ticks * tick).abs() <= 7 * place - 5 * tick
}

// Whether the clip never goes backward, and its timestamps, counted from the first, are at
// consecutive places but for jitter.
pub spec fn TimelineSettings.is_jittery_clip(self, times: [Time]) -> Bool {
  (every at in 1..times.size { times[at - 1] <= times[at] })
    and every at in 0..times.size { @is_jitter(at, times[at] - times[0]) }
}

// Whether it's going through a jittery clip at one place for each frame, from the first timestamp.
pub spec fn Placer.is_playing_jittery_clip(self, times: [Time]) -> Bool {
  @settings.is_jittery_clip(times)
    and @origin.place == 0
    and times.first() == @origin.time
    and @origin.subticks == 0
    and @place == @cursor.index()
}

// Whether it's either kind of clip, and so has to be played whole.
pub spec fn TimelineSettings.is_whole_clip(self, times: [Time]) -> Bool {
  @is_perfect_clip(times) or @is_jittery_clip(times)
}

pub spec fn Placer.is_playing_whole(self, times: [Time]) -> Bool {
  @is_playing_perfect_clip(times) or @is_playing_jittery_clip(times)
}

pub proof fn whole_clip_begins(first: Placer, times: [Time], settings: TimelineSettings) {
  require 0 < times.size <= max_frames, first.is_first(times, settings)
  require first.cursor.stretch == first_stretch(times, settings.ticks, settings.halves)
  require first.cursor.timing == first.cursor.stretch.timing_preferring(settings.rate)
  claim if settings.is_perfect_clip(times) { first.is_playing_perfect_clip(times) }
  claim if settings.is_jittery_clip(times) { first.is_playing_whole(times) }

  long_ticks_hide_jitter(settings, times)
  if first.cursor.timing.rate == settings.rate {
    origin_is_near(settings, first.cursor.timing, first.frame(), first.origin)
  }
}

pub proof fn perfect_clip_goes_on(previous: Placer, next: Placer, times: [Time]) {
  require previous.cursor.is_in(times), next.cursor.is_in(times), next.follows(previous)
  claim if previous.is_playing_perfect_clip(times) { next.is_playing_perfect_clip(times) }

  if not previous.is_playing_perfect_clip(times) { return }
  never_goes_backward(
    next.cursor.timing.clock(),
    previous.frame(),
    next.frame(),
    next.settings.halves,
  )
  if next.settings.places_by_timestamp() {
    steady_ticks_are_slots(next.cursor.timing, previous.frame(), next.frame())
  } else {
    steady_is_near(next.settings, next.cursor.timing, next.origin, next.cursor.at)
  }
}

pub proof fn jittery_clip_goes_on(previous: Placer, next: Placer, times: [Time]) {
  require previous.cursor.is_in(times), next.cursor.is_in(times), next.follows(previous)
  claim if previous.is_playing_jittery_clip(times) { next.is_playing_jittery_clip(times) }

  if not previous.is_playing_jittery_clip(times) { return }
  place = next.cursor.index()
  if next.settings.places_by_timestamp() {
    ticks_leave_no_jitter(next.settings, place, next.frame().time - previous.origin.time)
  } else {
    jitter_is_near(next.settings, next.cursor.timing.clock(), next.frame(), previous.origin, place)
  }
}

// The origin stands for the frame's exact time, or else for a timestamp that's at most half a tick
// from that, and so at most half a place.
proof fn origin_is_near(settings: TimelineSettings, timing: Timing, frame: Frame, origin: Origin) {
  require timing.rate == settings.rate, settings.stands_for(origin, timing, frame)
  require timing.clock().stamps(frame.slot, frame.time, :either)
  claim is_near(0, settings.position(timing.clock(), frame.slot, origin))
}

// At the timeline's own rate, each frame is as far from its place as the first is from the origin.
proof fn steady_is_near(settings: TimelineSettings, timing: Timing, origin: Origin, slot: Int) {
  require timing.rate == settings.rate, timing.ticks_per_second == settings.ticks

  spec first = settings.position(timing.clock(), 0, origin)
  spec exact = settings.position(timing.clock(), slot, origin)
  claim if is_near(0, first) { is_near(slot, exact) }
}

// A frame's exact time is within half a tick of its timestamp, whichever clock it follows.
proof fn jitter_is_near(
  settings: TimelineSettings,
  clock: SteadyClock,
  frame: Frame,
  origin: Origin,
  place: Int,
) {
  require clock.stamps(frame.slot, frame.time, :either)
  require settings.is_jitter(place, frame.time - origin.time), origin.subticks == 0
  claim is_near(place, settings.position(clock, frame.slot, origin))
}

// At one tick a frame, every frame is rounded by the same amount.
proof fn steady_ticks_are_slots(timing: Timing, from: Frame, to: Frame) {
  require timing.rate.frames == timing.ticks_per_second * timing.rate.seconds
  require timing.clock().stamps(from.slot, from.time, :up),
    timing.clock().stamps(to.slot, to.time, :up)
  claim to.time - from.time == to.slot - from.slot
}

proof fn ticks_leave_no_jitter(settings: TimelineSettings, places: Int, ticks: Int) {
  require settings.places_by_timestamp()
  claim if settings.is_jitter(places, ticks) { places == ticks }
}

// Where a tick is longer than a place, the jitter that's allowed is less than half a tick. So the
// timeline's rate, from the first timestamp on, gives back them all.
proof fn long_ticks_hide_jitter(settings: TimelineSettings, times: [Time]) {
  require times.size > 0
  claim if settings.has_long_ticks() and settings.is_jittery_clip(times) {
    settings.is_perfect_clip(times)
  }

  if settings.has_long_ticks() and settings.is_jittery_clip(times) {
    clock = SteadyClock {
      start: times[0] * settings.rate.frames,
      period: settings.ticks * settings.rate.seconds,
      scale: settings.rate.frames,
    }

    prove clock.has_rate(settings.rate.ratio(), settings.ticks)
    prove every at in 0..times.size { clock.stamps(at, times[at], settings.halves) }
  }
}
