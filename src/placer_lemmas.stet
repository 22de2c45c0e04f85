// Shows that the placer's whole numbers give the exact answers, and keep frames in sync.
part of placer

// `down` and `up` are the exact position rounded each way, in units of which `tenth` make a tenth
// of a place.
proof fn rounding_changes_nothing(
  exact: Ratio,
  scale: Int,
  tenth: Int,
  down: Int,
  up: Int,
  place: Int,
) {
  require scale > 0, tenth > 0, exact.denominator == scale * tenth
  require down * scale <= 10 * exact.numerator < (down + 1) * scale
  require (up - 1) * scale < 10 * exact.numerator <= up * scale

  spec rounded = (down + 5 * tenth).floor_div(10 * tenth)
  claim is_near(place, exact)
    == ((10 * place - 7) * tenth <= down and up <= (10 * place + 7) * tenth)
  claim nearest(exact) == rounded
  claim (10 * rounded - 5) * tenth <= down < (10 * rounded + 5) * tenth

  prove (10 * rounded - 5) * tenth * scale
    <= 10 * exact.numerator
    < (10 * rounded + 5) * tenth * scale
}

proof fn span_is_limited(settings: Settings, places: Int, ticks: Int) {
  require settings.is_in_sync(places, ticks), ticks <= 2 * max_time
  claim places <= max_span
}

// A frame that's kept at the previous frame's place is still in sync, since it's no earlier.
proof fn later_is_in_sync(
  settings: Settings,
  previous: Int,
  previous_ticks: Int,
  places: Int,
  ticks: Int,
) {
  require settings.is_in_sync(previous, previous_ticks), settings.is_in_sync(places, ticks)
  require previous_ticks <= ticks
  claim settings.is_in_sync(max(previous, places), ticks)
}

// At the timeline's own rate, each frame is as far from its place as the first is from its
// timestamp. That's at most half a tick, and so at most half a place.
proof fn steady_is_near(settings: Settings, timing: Timing, first_time: Int, slot: Int) {
  require timing.rate == settings.rate.rate(), timing.ticks_per_second == settings.ticks
  require settings.rate.frames <= settings.ticks * settings.rate.seconds
  require timing.clock().stamps(0, first_time, :either)

  spec clock = timing.clock()
  spec exact = settings.position(clock, slot, first_time)
  claim is_near(slot, exact)

  spec shift = clock.start - first_time * clock.scale
  prove exact.numerator == slot * exact.denominator + shift * settings.rate.frames
}

// A frame's exact time is within half a tick of its timestamp, whichever clock it follows.
proof fn jitter_is_near(
  settings: Settings,
  clock: SteadyClock,
  frame: Frame,
  since: Int,
  place: Int,
) {
  require clock.stamps(frame.slot, frame.time, :either)
  require settings.is_jitter(place, frame.time - since)
  claim is_near(place, settings.position(clock, frame.slot, since))
}

// At one tick a frame, every frame is rounded by the same amount.
proof fn steady_ticks_are_slots(timing: Timing, from: Frame, to: Frame) {
  require timing.rate.frames == timing.ticks_per_second * timing.rate.seconds
  require timing.clock().stamps(from.slot, from.time, :up),
    timing.clock().stamps(to.slot, to.time, :up)
  claim to.time - from.time == to.slot - from.slot
}

proof fn ticks_leave_no_jitter(settings: Settings, places: Int, ticks: Int) {
  require settings.ticks_are_places()
  claim if settings.is_jitter(places, ticks) { places == ticks }
}
