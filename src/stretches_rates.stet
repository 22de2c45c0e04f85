// Chooses among the rates that fit a stretch: for the report, for --snap and for a timeline.
part of stretches

pub spec fn Stretch.is_fit_by(self, rate: Rate) -> Bool {
  fits(@frames, rate.ratio(), @timing.ticks_per_second, @halves)
}

// Returns the timing that the report gives for a rate, if that rate fits. It's inline because most
// stretches of a shaky clip are asked about every standard rate, and few of those fit.
inline fn Stretch.timing_at(self, rate: Rate) -> Timing? {
  proved require rate.fraction().is_small()
  claim (result is not none) == @is_fit_by(rate)
  claim if result is some(timing) {
    timing.rate == rate
      and timing.ticks_per_second == @timing.ticks_per_second
      and timing.clock().explains(@frames, @halves)
  }

  if not @rates.has(rate.fraction()) { return none }
  fit(@frames, @timing.ticks_per_second, rate, @halves)
}

// Returns the standard rates that fit too. It takes 12 minutes of millisecond timestamps to rule
// out everything simpler than 24000/1001, so a shorter clip's true rate is often one of these.
pub fn Stretch.standard_alternatives(self) -> List<Timing> {
  claim every timing in result {
    timing.ticks_per_second == @timing.ticks_per_second
      and timing.clock().explains(@frames, @halves)
  }

  // None that fits is left out.
  claim every rate in standard_rates {
    if @is_fit_by(rate) { (result + [@timing]).any(timing => timing.rate == rate) }
  }

  standard_rates.filter_map(rate => if rate == @timing.rate { none } else { @timing_at(rate) })
}

// Returns the stretch at the standard rate that its own is near. If that rate doesn't fit, no
// offset could give back the timestamps, so it keeps its own.
pub fn Stretch.snapped(take self) -> Stretch {
  // Only its rate and offset change, and they still give back each timestamp, as any Stretch's do.
  claim result.frames == @frames and result.rates == @rates and result.halves == @halves
  claim result.timing.ticks_per_second == @timing.ticks_per_second
  claim if near_standard(@timing.rate) is some(near) and @is_fit_by(near) {
    result.timing.rate == near
  } else {
    result == self
  }

  standard = near_standard(@timing.rate) else return self
  timing = @timing_at(standard) else return self
  Stretch { ..self, timing }
}

// Returns the timing at `preferred` if that rate fits, or else at the lowest standard rate that
// does, or else the stretch's own.
pub fn Stretch.timing_preferring(self, preferred: Rate) -> Timing {
  proved require preferred.fraction().is_small()
  claim result.ticks_per_second == @timing.ticks_per_second
  claim result.clock().explains(@frames, @halves)
  claim if @is_fit_by(preferred) {
    result.rate == preferred
  } else if any rate in standard_rates { @is_fit_by(rate) } {
    standard_rates.any(rate => rate == result.rate) and every rate in standard_rates {
      if @is_fit_by(rate) {
        result.rate.frames * rate.seconds <= rate.frames * result.rate.seconds
      }
    }
  } else {
    result == @timing
  }

  if @timing_at(preferred) is some(timing) { return timing }
  for rate in standard_rates {
    if @timing_at(rate) is some(timing) { return timing }
  }

  @timing
}
