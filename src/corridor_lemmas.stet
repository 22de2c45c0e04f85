// The arithmetic behind the corridor's claims.
part of corridor

// Rounding changes the time between two frames by no more than a tick.
proof fn period_is_within(clock: SteadyClock, from: Frame, slot: Int, time: Int, halves: Halves) {
  require clock.stamps(from.slot, from.time, halves), clock.stamps(slot, time, halves)
  claim halves.is_within((time - from.time - 1) * clock.scale, (slot - from.slot) * clock.period)
  claim halves.is_within((slot - from.slot) * clock.period, (time - from.time + 1) * clock.scale)
  claim if from.slot < slot { from.time <= time }
}

// A pair of frames doesn't exclude a third from the same clock, from either side.
proof fn never_excluded(clock: SteadyClock, limit: Limit, slot: Int, time: Int, halves: Halves) {
  require clock.stamps(limit.from.slot, limit.from.time, halves),
    clock.stamps(limit.to.slot, limit.to.time, halves)
  require clock.stamps(slot, time, halves), limit.from.slot < limit.to.slot < slot
  claim halves.is_within(
    (time - limit.to.time - 1) * (limit.to.slot - limit.from.slot),
    (limit.to.time - limit.from.time + 1) * (slot - limit.to.slot),
  )
  claim halves.is_within(
    (limit.to.time - time - 1) * (limit.to.slot - limit.from.slot),
    (limit.from.time - limit.to.time + 1) * (slot - limit.to.slot),
  )

  period_is_within(clock, limit.from, limit.to.slot, limit.to.time, halves)
}

// Nor does it exclude that frame from below if it's moved to an earlier slot.
proof fn fewer_slots_are_not_too_many(
  clock: SteadyClock,
  limit: Limit,
  slot: Int,
  time: Int,
  earlier: Int,
  halves: Halves,
) {
  require clock.stamps(limit.from.slot, limit.from.time, halves),
    clock.stamps(limit.to.slot, limit.to.time, halves)
  require clock.stamps(slot, time, halves), limit.from.slot < limit.to.slot < earlier <= slot
  claim halves.is_within(
    (limit.to.time - time - 1) * (limit.to.slot - limit.from.slot),
    (limit.from.time - limit.to.time + 1) * (earlier - limit.to.slot),
  )

  period_is_within(clock, limit.from, limit.to.slot, limit.to.time, halves)
}

// The limits on the period, turned into limits on the rate.
proof fn rate_is_within(
  clock: SteadyClock,
  rate: Ratio,
  ticks_per_second: Int,
  from: Frame,
  to: Frame,
  halves: Halves,
) {
  require clock.stamps(from.slot, from.time, halves),
    clock.stamps(to.slot, to.time, halves),
    from.slot < to.slot
  require clock.has_rate(rate, ticks_per_second), ticks_per_second > 0
  claim halves.is_within(
    ticks_per_second * (to.slot - from.slot) * rate.denominator,
    rate.numerator * (to.time - from.time + 1),
  )
  claim halves.is_within(
    rate.numerator * (to.time - from.time - 1),
    ticks_per_second * (to.slot - from.slot) * rate.denominator,
  )

  period_is_within(clock, from, to.slot, to.time, halves)
}
