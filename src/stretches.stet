// Splits a clip into stretches, each of which follows one steady clock.
must not panic

part stretches_lemmas, stretches_rates

import ./corridor { Corridor }
import ./drops
import ./fraction { Fraction, Range, Ratio }
import ./frames { Frame, Halves, TicksPerSecond, Time, max_frames }
import ./standards { near_standard, standard_rates }
import ./steady { SteadyClock, fits, fitting_is_keeping_period }
import ./timing { Rate, Timing, fit, is_rate_sized }

// `rates` has all the rates that fit the frames, and `timing` has the simplest of them, unless the
// stretch has been snapped.
pub type Stretch {
  pub readonly frames: List<Frame>,
  pub readonly rates: Range,
  pub readonly timing: Timing,
  pub readonly halves: Halves,
}
  claim @frames.size > 0 and @frames[0].slot == 0 and @rates.is_usable()
  // Its rate and offset give back each of its timestamps.
  claim @timing.clock().explains(@frames, @halves)
  // Its range has every rate that fits, and no other.
  claim every rate: Ratio {
    @rates.holds(rate) == fits(@frames, rate, @timing.ticks_per_second, @halves)
  }

// Whether no steady clock could follow the frames with one at this time, in any slot up to
// `latest`.
spec fn is_ruled_out(frames: [Frame], time: Int, latest: Int, halves: Halves) -> Bool {
  every clock: SteadyClock {
    every slot in frames[frames.size - 1].slot + 1..=latest {
      not (clock.explains(frames, halves) and clock.stamps(slot, time, halves))
    }
  }
}

// Returns the longest stretch that the times begin with. Each frame takes the earliest slot that it
// can, so frames only count as dropped where no steady rate could do without them.
pub fn first_stretch(times: [Time], ticks_per_second: TicksPerSecond, halves: Halves) -> Stretch {
  require 0 < times.size <= max_frames
  claim terminates
  spec frames = result.frames
  spec count = result.frames.size

  // It has the first of the times, in order.
  claim 0 < count <= times.size and frames[0].slot == 0
  claim every at in 0..count { frames[at].time == times[at] }
  claim every at in 1..count { frames[at - 1].slot < frames[at].slot }

  // Its rate and offset give back each of them, as any Stretch's do, and are on the input's clock.
  claim result.timing.ticks_per_second == ticks_per_second and result.halves == halves

  // No rate that fits has a smaller denominator or numerator, or is outside its range. So of
  // several whole rates, it has the lowest.
  claim every clock: SteadyClock, rate: Ratio {
    if clock.explains(frames, halves) and clock.has_rate(rate, ticks_per_second) {
      result.timing.rate.seconds <= rate.denominator
        and result.timing.rate.frames <= rate.numerator
        and result.rates.holds(rate)
    }
  }

  // Its offset depends on nothing but its frames and its rate.
  claim fit(frames, ticks_per_second, result.timing.rate, halves) == result.timing

  // It ends only if no clock could include the next frame, even after likely drops.
  claim if count < times.size {
    is_ruled_out(frames, times[count], frames[count - 1].slot + 1, halves)
  }

  claim every slot: Int {
    if count < times.size and drops.is_likely(frames, times[count..], slot) {
      is_ruled_out(frames, times[count], slot, halves)
    }
  }

  // Frames are only called dropped where that's likely, and most of a stretch is never made up.
  claim every at in 1..count {
    frames[at].slot == frames[at - 1].slot + 1
      or drops.is_likely(frames[..at], times[at..], frames[at].slot)
  }

  claim frames[count - 1].slot + 1 - count < count

  // No gap could have fewer dropped frames.
  claim every at in 1..count {
    is_ruled_out(frames[..at], times[at], frames[at].slot - 1, halves)
  }

  // So a recording that kept a steady clock is never split, or said to have dropped a frame.
  claim every clock: SteadyClock {
    if every at in 0..times.size { clock.stamps(at, times[at], halves) } {
      count == times.size and every at in 0..count { frames[at].slot == at }
    }
  }

  first = Frame { slot: 0, time: times[0] }
  if times.size == 1 or times[1] < times[0] {
    // Any rate fits a frame on its own.
    prove every rate: Ratio {
      if rate.numerator > 0 and rate.denominator > 0 {
        fits([first], rate, ticks_per_second, halves)
      }
    } by {
      fitting_is_keeping_period([first], rate, ticks_per_second, halves)
    }

    return with_simplest_rate(
      [first],
      Range { low: Fraction(0, 1), high: none },
      ticks_per_second,
      halves,
    )
  }

  var corridor = Corridor(first, Frame { slot: 1, time: times[1] }, halves)
  for at in 2..times.size {
    // The claims above hold of the frames so far.
    invariant corridor.frames.size == at and corridor.frames[0].slot == 0
    invariant corridor.halves == halves
    invariant every i in 0..at { corridor.frames[i].time == times[i] }
    invariant every i in 1..at {
      is_ruled_out(corridor.frames[..i], times[i], corridor.frames[i].slot - 1, halves)
    }

    invariant corridor.frames[at - 1].slot <= 2 * (at - 1)
    invariant every i in 1..at {
      corridor.frames[i].slot == corridor.frames[i - 1].slot + 1
        or drops.is_likely(corridor.frames[..i], times[i..], corridor.frames[i].slot)
    }

    invariant every clock: SteadyClock {
      if every i in 0..times.size { clock.stamps(i, times[i], halves) } {
        every i in 0..at { corridor.frames[i].slot == i }
      }
    }

    var frame = Frame { slot: corridor.last().slot + 1, time: times[at] }
    if not corridor.admits(frame) {
      latest = drops.latest_slot(corridor.frames, times[at..])
      frame = corridor.place(times[at], latest) else break
    }

    // Adding it leaves the earlier frames, and so the reasons for their drops, as they were.
    spec earlier = corridor.frames
    prove frame.slot == earlier[at - 1].slot + 1
      or drops.is_likely(earlier, times[at..], frame.slot)
    corridor.add(frame)
    prove every i in 1..=at { corridor.frames[..i] == earlier[..i] }
  }

  rates = corridor.rates(ticks_per_second)
  with_simplest_rate(corridor.into_frames(), rates, ticks_per_second, halves)
}

fn with_simplest_rate(
  take frames: List<Frame>,
  rates: Range,
  ticks_per_second: TicksPerSecond,
  halves: Halves,
) -> Stretch {
  proved require frames.size > 0, frames[0].slot == 0
  proved require rates.is_usable(), is_rate_sized(rates.mediant())
  proved require every rate: Ratio {
    rates.holds(rate) == fits(frames, rate, ticks_per_second, halves)
  }

  timing = fit(frames, ticks_per_second, Rate.of(rates.simplest()), halves) else never
  Stretch { frames, rates, timing, halves }
}
