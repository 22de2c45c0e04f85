// The standard rates, and which of them another rate is near.
must not panic

import ./timing { Rate }

// The rates that cameras and broadcasts use, as (frames, seconds), from the lowest up.
pub const standard_rates: List<(Int, u64)> = [
  (24000, 1001),
  (24, 1),
  (25, 1),
  (30000, 1001),
  (30, 1),
  (48000, 1001),
  (48, 1),
  (50, 1),
  (60000, 1001),
  (60, 1),
  (100, 1),
  (120000, 1001),
  (120, 1),
]

// Returns the nearest of the standard rates that `rate` is within 1% of, or the lower at a tie.
pub fn near_standard(rate: Rate) -> Rate? {
  var nearest: Rate? = none
  for (frames, seconds) in standard_rates {
    standard = Rate { frames, seconds }
    if 100 * gap(rate, standard) > i128(frames) * rate.seconds { continue }
    if nearest is some(lower)
        and gap(rate, lower) * seconds <= gap(rate, standard) * lower.seconds {
      continue
    }

    nearest = standard
  }

  nearest
}

// How far apart two rates are, times both of their denominators.
fn gap(rate: Rate, standard: Rate) -> i128 {
  (i128(rate.frames) * standard.seconds - i128(standard.frames) * rate.seconds).abs()
}
