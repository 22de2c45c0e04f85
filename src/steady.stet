// What it means for a steady clock to explain some timestamps. Only claims use this.
import ./fraction { Ratio }
import ./frames { Frame }

// The frame in slot n is at exactly (start + n * period) / scale ticks. The numbers have no limit,
// so every fractional rate and offset is one of these.
pub spec data SteadyClock { start: Int, period: Int, scale: Int }

// Whether numerator / denominator rounds to `whole`, with halves going up.
pub spec fn rounds_to(numerator: Int, denominator: Int, whole: Int) -> Bool {
  2 * whole * denominator - denominator <= 2 * numerator < 2 * whole * denominator + denominator
}

pub spec fn SteadyClock.stamps(self, slot: Int, time: Int) -> Bool {
  @period > 0 and @scale > 0 and rounds_to(@start + slot * @period, @scale, time)
}

pub spec fn SteadyClock.explains(self, frames: [Frame]) -> Bool {
  every frame in frames { @stamps(frame.slot, frame.time) }
}

// Whether it takes `rate` frames a second.
pub spec fn SteadyClock.has_rate(self, rate: Ratio, ticks_per_second: Int) -> Bool {
  rate.denominator > 0 and rate.numerator * @period == ticks_per_second * @scale * rate.denominator
}
