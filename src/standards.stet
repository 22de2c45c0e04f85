// The standard rates, their names, and which of them another rate is near.
must not panic

import ./timing { Rate }

// A rate that's within the standard ones' limits, which a timeline's arithmetic relies on.
pub type StandardRate = Rate
  where it.frames <= 120_000
    and it.seconds <= 1001
    and 23 * Int(it.seconds) < it.frames <= 120 * Int(it.seconds)

// The rates that cameras and broadcasts use, from the lowest up.
pub const standard_rates: List<StandardRate> = [
  Rate { frames: 24000, seconds: 1001 },
  Rate { frames: 24, seconds: 1 },
  Rate { frames: 25, seconds: 1 },
  Rate { frames: 30000, seconds: 1001 },
  Rate { frames: 30, seconds: 1 },
  Rate { frames: 48000, seconds: 1001 },
  Rate { frames: 48, seconds: 1 },
  Rate { frames: 50, seconds: 1 },
  Rate { frames: 60000, seconds: 1001 },
  Rate { frames: 60, seconds: 1 },
  Rate { frames: 100, seconds: 1 },
  Rate { frames: 120000, seconds: 1001 },
  Rate { frames: 120, seconds: 1 },
]

pub StandardRate is Shown {
  fn text(self) -> Text {
    if @seconds == 1 { "{@frames}" } else { "{@frames}/{@seconds}" }
  }
}

pub StandardRate is FromText {
  misfit = "must be a standard rate, such as 25, 24000/1001 or 29.97"

  fn read(text: Str) -> StandardRate? {
    exact = match text {
      "23.976" => "24000/1001"
      "29.97" => "30000/1001"
      "59.94" => "60000/1001"
      else => text
    }

    for rate in standard_rates {
      if rate.text() == exact { return rate }
    }

    none
  }
}

// Whether a rate is from 99% to 101% of a standard one.
spec fn is_near(rate: Rate, standard: Rate) -> Bool {
  whole = standard.frames * rate.seconds
  99 * whole <= 100 * rate.frames * standard.seconds <= 101 * whole
}

// Whether a rate is on `chosen`'s side of halfway to `other`. Halfway itself goes to the lower.
spec fn is_nearer(rate: Rate, chosen: Rate, other: Rate) -> Bool {
  mine = chosen.frames * other.seconds
  theirs = other.frames * chosen.seconds
  is_above = 2 * rate.frames * chosen.seconds * other.seconds > (mine + theirs) * rate.seconds
  chosen == other or is_above == (mine > theirs)
}

// Returns the nearest of the standard rates that `rate` is within 1% of, or the lower at a tie.
pub fn near_standard(rate: Rate) -> StandardRate? {
  claim if result is some(chosen) { standard_rates.has(chosen) and is_near(rate, chosen) }

  claim every standard in standard_rates {
    if is_near(rate, standard) { result is some(chosen) and is_nearer(rate, chosen, standard) }
  }

  var nearest: StandardRate? = none
  for standard in standard_rates {
    if 100 * gap(rate, standard) > i128(standard.frames) * rate.seconds { continue }
    if nearest is some(lower)
        and gap(rate, lower) * standard.seconds <= gap(rate, standard) * lower.seconds {
      continue
    }

    nearest = standard
  }

  nearest
}

// How far apart two rates are, times both of their denominators.
fn gap(rate: Rate, standard: Rate) -> i128 {
  (i128(rate.frames) * standard.seconds - i128(standard.frames) * rate.seconds).abs()
}
