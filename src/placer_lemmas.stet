// Shows that the placer's whole numbers give the exact answers, and keep frames in sync.
part of placer

// `down` and `up` are the exact position rounded each way to subticks, of which `tenth` make a
// tenth of a place.
proof fn rounding_changes_nothing(
  exact: Ratio,
  scale: Int,
  tenth: Int,
  down: Int,
  up: Int,
  place: Int,
) {
  require scale > 0, tenth > 0, exact.denominator == scale * tenth
  require down * scale <= 10 * exact.numerator < (down + 1) * scale
  require (up - 1) * scale < 10 * exact.numerator <= up * scale

  spec rounded = (down + 5 * tenth).floor_div(10 * tenth)
  claim is_near(place, exact)
    == ((10 * place - 7) * tenth <= down and up <= (10 * place + 7) * tenth)
  claim nearest(exact) == rounded
  claim (10 * rounded - 5) * tenth <= down < (10 * rounded + 5) * tenth

  prove (10 * rounded - 5) * tenth * scale
    <= 10 * exact.numerator
    < (10 * rounded + 5) * tenth * scale
}

proof fn span_is_limited(settings: TimelineSettings, places: Int, time: Time, origin: Origin) {
  require settings.is_in_sync(places, time, origin)
  claim places <= max_span
}

// A frame that's kept at the previous frame's place is still in sync, since it's no earlier.
proof fn later_is_in_sync(
  settings: TimelineSettings,
  previous: Int,
  previous_time: Int,
  places: Int,
  time: Int,
  origin: Origin,
) {
  require settings.is_in_sync(previous, previous_time, origin),
    settings.is_in_sync(places, time, origin)
  require previous_time <= time
  claim settings.is_in_sync(max(previous, places), time, origin)
}
