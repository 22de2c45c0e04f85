// Where NOTES.md says that frames go. Only claims use this.
part of placer

// How long a tick and a place are, in the same unit.
spec fn TimelineSettings.tick_length(self) -> Int { @rate.frames }
spec fn TimelineSettings.place_length(self) -> Int { @rate.seconds * @ticks }

spec fn TimelineSettings.has_long_ticks(self) -> Bool { @tick_length() > @place_length() }

// Whether a tick is one place and halves go up, so that timestamps alone say where frames go.
spec fn TimelineSettings.places_by_timestamp(self) -> Bool {
  @tick_length() == @place_length() and @halves == :up
}

// Whether so many places after the origin's is within 0.7 of a place and half a tick of a
// timestamp.
pub spec fn TimelineSettings.is_in_sync(self, places: Int, time: Int, origin: Origin) -> Bool {
  place = @place_length()
  tick = @tick_length()
  late = 10 * (places * place - (time - origin.time) * tick) + origin.subticks
  -7 * place - 5 * tick <= late <= 7 * place + 5 * tick
}

// How many places a slot's exact time is after the time that the origin stands for.
spec fn TimelineSettings.position(self, clock: SteadyClock, slot: Int, origin: Origin) -> Ratio {
  elapsed = clock.start + slot * clock.period - origin.time * clock.scale
  Ratio {
    numerator: 10 * elapsed * @tick_length() - origin.subticks * clock.scale,
    denominator: 10 * clock.scale * @place_length(),
  }
}

// Whether the origin stands for the frame's exact time, where a tick is longer than a place and the
// frame follows the timeline's rate, or otherwise for its timestamp.
spec fn TimelineSettings.stands_for(self, origin: Origin, timing: Timing, frame: Frame) -> Bool {
  origin.time == frame.time
    and if @has_long_ticks() and timing.rate == @rate {
      @position(timing.clock(), frame.slot, origin).numerator == 0
    } else {
      origin.subticks == 0
    }
}

spec fn is_near(place: Int, exact: Ratio) -> Bool {
  (10 * place - 7) * exact.denominator
    <= 10 * exact.numerator
    <= (10 * place + 7) * exact.denominator
}

// Halves go up.
spec fn nearest(exact: Ratio) -> Int {
  require exact.denominator > 0

  (2 * exact.numerator + exact.denominator).floor_div(2 * exact.denominator)
}

pub spec fn Placer.frame(self) -> Frame { @cursor.stretch.frames[@cursor.at] }

pub spec fn Placer.is_first(self, times: [Time], settings: TimelineSettings) -> Bool {
  @settings == settings
    and @cursor.index() == 0
    and @place == 0
    and @origin.place == 0
    and times.first() == @origin.time
    and @settings.stands_for(@origin, @cursor.timing, @frame())
}

// Whether it has the frame after `previous`'s, in the right place.
pub spec fn Placer.follows(self, previous: Placer) -> Bool {
  @settings == previous.settings and @cursor.follows(previous.cursor) and @is_placed_after(previous)
}

spec fn Placer.is_placed_after(self, previous: Placer) -> Bool {
  if @frame().time < previous.frame().time {
    return @place == previous.place + 1
      and @origin.place == @place
      and @settings.stands_for(@origin, @cursor.timing, @frame())
  }

  if @settings.places_by_timestamp() {
    return @origin == previous.origin and @place == @origin.place + @frame().time - @origin.time
  }

  exact = @settings.position(@cursor.timing.clock(), @frame().slot, @origin)
  next = previous.place + 1
  dropped = if @cursor.at == 0 { 0 } else { @frame().slot - previous.frame().slot - 1 }
  @origin == previous.origin
    and @place
      == if is_near(next - @origin.place, exact) {
        next
      } else if is_near(next + dropped - @origin.place, exact) {
        next + dropped
      } else {
        max(@origin.place + nearest(exact), previous.place)
      }
}
