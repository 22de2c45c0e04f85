// What it means for a steady clock to explain some timestamps. Only claims use this.
part steady_lemmas

import ./fraction { Ratio }
import ./frames { Frame, Halves }

// The frame in slot n is at exactly (start + n * period) / scale ticks. The numbers have no limit,
// so every fractional rate and offset is one of these.
pub spec data SteadyClock { start: Int, period: Int, scale: Int }

// Whether numerator / denominator rounds to `whole`, with halves going up.
pub spec fn rounds_to(numerator: Int, denominator: Int, whole: Int) -> Bool {
  2 * whole * denominator - denominator <= 2 * numerator < 2 * whole * denominator + denominator
}

// Whether a slot's exact time is half a tick after `time`.
pub spec fn SteadyClock.is_half_after(self, slot: Int, time: Int) -> Bool {
  2 * (@start + slot * @period) == 2 * time * @scale + @scale
}

pub spec fn SteadyClock.stamps(self, slot: Int, time: Int, halves: Halves) -> Bool {
  @period > 0
    and @scale > 0
    and (rounds_to(@start + slot * @period, @scale, time)
      or (halves == :either and @is_half_after(slot, time)))
}

pub spec fn SteadyClock.explains(self, frames: [Frame], halves: Halves) -> Bool {
  every frame in frames { @stamps(frame.slot, frame.time, halves) }
}

// Whether it takes `rate` frames a second.
pub spec fn SteadyClock.has_rate(self, rate: Ratio, ticks_per_second: Int) -> Bool {
  rate.denominator > 0 and rate.numerator * @period == ticks_per_second * @scale * rate.denominator
}

// Whether some steady clock with this rate, and any offset, explains the frames.
pub spec fn fits(frames: [Frame], rate: Ratio, ticks_per_second: Int, halves: Halves) -> Bool {
  any clock: SteadyClock {
    clock.explains(frames, halves) and clock.has_rate(rate, ticks_per_second)
  }
}

// Whether a period of `period / scale` ticks is within a tick between any two of the frames.
// That's just when its rate fits them, but it doesn't need an offset.
pub spec fn keeps_period(frames: [Frame], period: Int, scale: Int, halves: Halves) -> Bool {
  every from in frames {
    every to in frames {
      halves.is_within(lateness(to, period, scale) - lateness(from, period, scale), scale)
    }
  }
}

// How many `scale`ths of a tick a frame is later than a clock that starts at 0.
pub spec fn lateness(frame: Frame, period: Int, scale: Int) -> Int {
  frame.time * scale - frame.slot * period
}
