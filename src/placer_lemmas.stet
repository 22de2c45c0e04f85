// Shows that the placer's whole numbers give the exact answers, and keep frames in sync.
part of placer

// `down` and `up` are the exact position rounded each way to subticks, of which `tenth` make a
// tenth of a place.
proof fn rounding_changes_nothing(
  exact: Ratio,
  scale: Int,
  tenth: Int,
  down: Int,
  up: Int,
  place: Int,
) {
  require scale > 0, tenth > 0, exact.denominator == scale * tenth
  require down * scale <= 10 * exact.numerator < (down + 1) * scale
  require (up - 1) * scale < 10 * exact.numerator <= up * scale

  spec rounded = (down + 5 * tenth).floor_div(10 * tenth)
  claim is_near(place, exact)
    == ((10 * place - 7) * tenth <= down and up <= (10 * place + 7) * tenth)
  claim nearest(exact) == rounded
  claim (10 * rounded - 5) * tenth <= down < (10 * rounded + 5) * tenth

  prove (10 * rounded - 5) * tenth * scale
    <= 10 * exact.numerator
    < (10 * rounded + 5) * tenth * scale
}

proof fn span_is_limited(settings: Settings, places: Int, time: Time, origin: Origin) {
  require settings.is_in_sync(places, time, origin)
  claim places <= max_span
}

// A frame that's kept at the previous frame's place is still in sync, since it's no earlier.
proof fn later_is_in_sync(
  settings: Settings,
  previous: Int,
  previous_time: Int,
  places: Int,
  time: Int,
  origin: Origin,
) {
  require settings.is_in_sync(previous, previous_time, origin),
    settings.is_in_sync(places, time, origin)
  require previous_time <= time
  claim settings.is_in_sync(max(previous, places), time, origin)
}

// The origin stands for the frame's exact time, or else for a timestamp that's at most half a tick
// from that, and so at most half a place.
proof fn origin_is_near(settings: Settings, timing: Timing, frame: Frame, origin: Origin) {
  require timing.rate == settings.rate.rate(), settings.stands_for(origin, timing, frame)
  require timing.clock().stamps(frame.slot, frame.time, :either)
  claim is_near(0, settings.position(timing.clock(), frame.slot, origin))
}

// At the timeline's own rate, each frame is as far from its place as the first is from the origin.
proof fn steady_is_near(settings: Settings, timing: Timing, origin: Origin, slot: Int) {
  require timing.rate == settings.rate.rate(), timing.ticks_per_second == settings.ticks

  spec first = settings.position(timing.clock(), 0, origin)
  spec exact = settings.position(timing.clock(), slot, origin)
  claim if is_near(0, first) { is_near(slot, exact) }
}

// A frame's exact time is within half a tick of its timestamp, whichever clock it follows.
proof fn jitter_is_near(
  settings: Settings,
  clock: SteadyClock,
  frame: Frame,
  origin: Origin,
  place: Int,
) {
  require clock.stamps(frame.slot, frame.time, :either)
  require settings.is_jitter(place, frame.time - origin.time), origin.subticks == 0
  claim is_near(place, settings.position(clock, frame.slot, origin))
}

// At one tick a frame, every frame is rounded by the same amount.
proof fn steady_ticks_are_slots(timing: Timing, from: Frame, to: Frame) {
  require timing.rate.frames == timing.ticks_per_second * timing.rate.seconds
  require timing.clock().stamps(from.slot, from.time, :up),
    timing.clock().stamps(to.slot, to.time, :up)
  claim to.time - from.time == to.slot - from.slot
}

proof fn ticks_leave_no_jitter(settings: Settings, places: Int, ticks: Int) {
  require settings.places_by_timestamp()
  claim if settings.is_jitter(places, ticks) { places == ticks }
}

// Where a tick is longer than a place, the jitter that's allowed is less than half a tick. So the
// timeline's rate, from the first timestamp on, gives back them all.
proof fn long_ticks_hide_jitter(settings: Settings, times: [Time]) {
  require times.size > 0
  claim if settings.has_long_ticks() and settings.is_jittery_clip(times) {
    settings.is_perfect_clip(times)
  }

  if settings.has_long_ticks() and settings.is_jittery_clip(times) {
    clock = SteadyClock {
      start: times[0] * settings.rate.frames,
      period: settings.ticks * settings.rate.seconds,
      scale: settings.rate.frames,
    }

    prove clock.has_rate(
      Ratio { numerator: settings.rate.frames, denominator: settings.rate.seconds },
      settings.ticks,
    )
    prove every at in 0..times.size { clock.stamps(at, times[at], settings.halves) }
  }
}
