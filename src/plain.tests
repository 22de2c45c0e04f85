// Slow and obvious versions to compare with, which call none of the program's code.
import ./frames { Frame, Halves }

// The periods that fit are above `shortest` and below `longest`, each as (ticks, slots). If halves
// go either way, those two fit as well, apart from a period of 0.
pub data Periods { shortest: (Int, Int), longest: (Int, Int) }

pub fn is_less(a: (Int, Int), b: (Int, Int)) -> Bool { i128(a.0) * b.1 < i128(b.0) * a.1 }

// Tries every pair of two or more frames. Rounding changes the time between them by under a tick,
// or by a whole one if halves go either way.
pub fn periods(frames: [Frame], halves: Halves) -> Periods? {
  var shortest = (0, 1), longest = (1, 0)
  for j, later in frames {
    for earlier in frames[..j] {
      ticks = later.time - earlier.time
      slots = later.slot - earlier.slot
      if is_less(shortest, (ticks - 1, slots)) { shortest = (ticks - 1, slots) }
      if is_less((ticks + 1, slots), longest) { longest = (ticks + 1, slots) }
    }
  }

  just_one = halves == :either and longest.0 > 0 and not is_less(longest, shortest)
  if is_less(shortest, longest) or just_one { Periods { shortest, longest } } else { none }
}

// Tries each denominator in turn, and returns (frames, seconds).
pub fn simplest_rate(frames: [Frame], ticks_per_second: Int, halves: Halves) -> (Int, Int) {
  limits = periods(frames, halves) else panic("no rate fits")
  var seconds = 1
  loop {
    ticks = ticks_per_second * seconds
    if halves == :either {
      count = max((ticks * limits.longest.1).ceil_div(limits.longest.0), 1)  // A rate is positive.
      if not is_less((ticks, count), limits.shortest) { return (count, seconds) }
    } else {
      count = ticks * limits.longest.1 / limits.longest.0 + 1
      if is_less(limits.shortest, (ticks, count)) { return (count, seconds) }
    }

    seconds += 1
  }
}
