// Splits a clip into stretches, each of which follows one steady clock.
import ./corridor { Corridor }
import ./drops
import ./fraction { Fraction, Range }
import ./frames { Frame, TicksPerSecond, Time, max_frames }
import ./timing { Rate, Timing, fit }

// `rates` has all the rates that fit the frames, and `timing` has the simplest of them.
pub data Stretch { frames: List<Frame>, rates: Range, timing: Timing }

// Returns the longest stretch that the times begin with. Each frame takes the earliest slot that it
// can, so frames only count as dropped where no steady rate could do without them.
pub fn first_stretch(times: [Time], ticks_per_second: TicksPerSecond) -> Stretch {
  require 0 < times.size <= max_frames

  first = Frame { slot: 0, time: times[0] }
  if times.size == 1 or times[1] < times[0] {
    return with_simplest_rate([first], Range { low: Fraction(0, 1), high: none }, ticks_per_second)
  }

  var corridor = Corridor(first, Frame { slot: 1, time: times[1] })
  for at in 2..times.size {
    var frame = Frame { slot: corridor.last().slot + 1, time: times[at] }
    if not corridor.admits(frame) {
      latest = drops.latest_slot(corridor.frames, times[at..])
      frame = corridor.place(times[at], latest) else break
    }

    corridor.add(frame)
  }

  rates = corridor.rates(ticks_per_second)
  with_simplest_rate(corridor.into_frames(), rates, ticks_per_second)
}

fn with_simplest_rate(
  take frames: List<Frame>,
  rates: Range,
  ticks_per_second: TicksPerSecond,
) -> Stretch {
  timing = fit(frames, ticks_per_second, Rate.of(rates.simplest()))
    else panic("every rate in a corridor's range fits its frames")
  Stretch { frames, rates, timing }
}

// The rates that cameras and broadcasts use, as (frames, seconds).
const standard_rates: List<(Int, u64)> = [
  (24000, 1001),
  (24, 1),
  (25, 1),
  (30000, 1001),
  (30, 1),
  (48000, 1001),
  (48, 1),
  (50, 1),
  (60000, 1001),
  (60, 1),
  (100, 1),
  (120000, 1001),
  (120, 1),
]

// Returns the standard rates that fit too. It takes 12 minutes of millisecond timestamps to rule
// out everything simpler than 24000/1001, so a shorter clip's true rate is often one of these.
pub fn Stretch.standard_alternatives(self) -> List<Timing> {
  standard_rates.filter_map(((frames, seconds)) => {
    rate = Rate { frames, seconds }
    if rate == @timing.rate or not @rates.has(rate.fraction()) { return none }
    fit(@frames, @timing.ticks_per_second, rate)
  })
}
