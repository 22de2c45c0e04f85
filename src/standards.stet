// The standard rates, and which of them another rate is near.
must not panic

import ./timing { Rate }

// The rates that cameras and broadcasts use, as (frames, seconds), from the lowest up.
pub const standard_rates: List<(Int, u64)> = [
  (24000, 1001),
  (24, 1),
  (25, 1),
  (30000, 1001),
  (30, 1),
  (48000, 1001),
  (48, 1),
  (50, 1),
  (60000, 1001),
  (60, 1),
  (100, 1),
  (120000, 1001),
  (120, 1),
]

// Whether a rate is from 99% to 101% of a standard one.
spec fn is_near(rate: Rate, standard: Rate) -> Bool {
  whole = standard.frames * rate.seconds
  99 * whole <= 100 * rate.frames * standard.seconds <= 101 * whole
}

// Whether a rate is on `chosen`'s side of halfway to `other`. Halfway itself goes to the lower.
spec fn is_nearer(rate: Rate, chosen: Rate, other: Rate) -> Bool {
  mine = chosen.frames * other.seconds
  theirs = other.frames * chosen.seconds
  is_above = 2 * rate.frames * chosen.seconds * other.seconds > (mine + theirs) * rate.seconds
  chosen == other or is_above == (mine > theirs)
}

// Returns the nearest of the standard rates that `rate` is within 1% of, or the lower at a tie.
pub fn near_standard(rate: Rate) -> Rate? {
  claim if result is some(chosen) {
    standard_rates.has((chosen.frames, chosen.seconds)) and is_near(rate, chosen)
  }

  claim every (frames, seconds) in standard_rates {
    if is_near(rate, Rate { frames, seconds }) {
      result is some(chosen) and is_nearer(rate, chosen, Rate { frames, seconds })
    }
  }

  var nearest: Rate? = none
  for (frames, seconds) in standard_rates {
    standard = Rate { frames, seconds }
    if 100 * gap(rate, standard) > i128(frames) * rate.seconds { continue }
    if nearest is some(lower)
        and gap(rate, lower) * seconds <= gap(rate, standard) * lower.seconds {
      continue
    }

    nearest = standard
  }

  nearest
}

// How far apart two rates are, times both of their denominators.
fn gap(rate: Rate, standard: Rate) -> i128 {
  (i128(rate.frames) * standard.seconds - i128(standard.frames) * rate.seconds).abs()
}
