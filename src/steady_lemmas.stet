// Shows that a rate fits just when it keeps its period between every two frames.
part of steady

pub proof fn fitting_is_keeping_period(
  frames: [Frame],
  rate: Ratio,
  ticks_per_second: Int,
  halves: Halves,
) {
  require frames.size > 0, rate.numerator > 0, rate.denominator > 0, ticks_per_second > 0

  spec period = ticks_per_second * rate.denominator
  claim fits(frames, rate, ticks_per_second, halves)
    == keeps_period(frames, period, rate.numerator, halves)

  prove every clock: SteadyClock {
    if clock.explains(frames, halves) and clock.has_rate(rate, ticks_per_second) {
      keeps_period(frames, period, rate.numerator, halves)
    }
  } by {
    prove every from in frames {
      every to in frames {
        halves.is_within(
          lateness(to, period, rate.numerator) - lateness(from, period, rate.numerator),
          rate.numerator,
        )
      }
    } by {
      same_period(clock, period, rate.numerator, from, to, halves)
    }
  }

  // This clock rounds the latest frame up by exactly half a tick.
  if keeps_period(frames, period, rate.numerator, halves) {
    clock = SteadyClock {
      start: 2 * most_lateness(frames, period, rate.numerator) - rate.numerator,
      period: 2 * period,
      scale: 2 * rate.numerator,
    }

    prove clock.explains(frames, halves) and clock.has_rate(rate, ticks_per_second)
  }
}

proof fn same_period(
  clock: SteadyClock,
  period: Int,
  scale: Int,
  from: Frame,
  to: Frame,
  halves: Halves,
) {
  require clock.stamps(from.slot, from.time, halves), clock.stamps(to.slot, to.time, halves)
  require scale > 0, scale * clock.period == period * clock.scale
  claim halves.is_within(lateness(to, period, scale) - lateness(from, period, scale), scale)

  prove halves.is_within(
    (to.time - from.time - 1) * clock.scale,
    (to.slot - from.slot) * clock.period,
  )
}

spec fn most_lateness(frames: [Frame], period: Int, scale: Int) -> Int {
  claim every frame in frames { lateness(frame, period, scale) <= result }
  claim frames.size == 0 or any frame in frames { lateness(frame, period, scale) == result }

  last = frames.last() else return 0
  if frames.size == 1 { return lateness(last, period, scale) }
  max(most_lateness(frames[..frames.size - 1], period, scale), lateness(last, period, scale))
}
