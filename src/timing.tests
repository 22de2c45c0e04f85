import ./clips { film, in_a_row }

const film_rate = Rate { frames: 24000, seconds: 1001 }

fn shift_for(times: [Time], rate: Rate, halves: Halves = :up) -> Int? {
  fit(in_a_row(times), 1000, rate, halves)?.shift
}

expect shift_for(film(0, 100), film_rate) == 0
expect shift_for(film(0, 100), Rate { frames: 24, seconds: 1 }) is none
expect shift_for([7], film_rate) == 0

// Frame 1 is at 41 17/24 ms, which is 7/24 before its timestamp.
expect shift_for(film(1, 100), film_rate) == -14_000

// Frame 12 is at 500 1/2 ms, which was rounded up.
expect shift_for(film(12, 100), film_rate) == -24_000

// These were rounded down from 0, 33 1/3, 66 2/3 and 100.
expect shift_for([0, 33, 66, 100], Rate { frames: 30, seconds: 1 }) == -20

// Only an offset of half a tick fits these, though it puts no frame on a tick.
expect shift_for([0, 40, 81], Rate { frames: 25, seconds: 1 }, :either) == 25
expect shift_for([0, 39], Rate { frames: 25, seconds: 1 }, :either) == -25
expect shift_for([0, 40, 82], Rate { frames: 25, seconds: 1 }, :either) is none

// The second frame is at 62 1/2 ms. If that can't have gone down, the clock began earlier.
expect shift_for([0, 62], Rate { frames: 16, seconds: 1 }, :either) == 0
expect shift_for([0, 62], Rate { frames: 16, seconds: 1 }, :up) == -16

type Few = Int where 1 <= it <= 12

test "an offset is found whenever a search finds one, and is right" (
  ticks_per_second: Few,
  frames_count: Few,
  seconds: Few,
  halves: Halves,
) {
  common = frames_count.gcd(seconds)
  rate = Rate { frames: frames_count / common, seconds: u64(seconds / common) }
  period = ticks_per_second * Int(rate.seconds) / rate.frames
  for wobble in 0..27 {
    steps = [wobble % 3, wobble / 3 % 3, wobble / 9].map(extra => period + extra - 1)
    times: List<Time> = [-5, steps[0] - 5, steps[..2].sum() - 5, steps.sum() - 5]

    // The search goes by quarters of a part, which is finer than `fit` does.
    fits = List.filled_by(4 * rate.frames + 1, i => i - 2 * rate.frames).filter(quarters => {
      in_a_row(times).all(frame => {
        exact = quarters + 4 * frame.slot * ticks_per_second * Int(rate.seconds)
        (exact + 2 * rate.frames).floor_div(4 * rate.frames) - 5 == frame.time
          or (halves == :either and exact == (4 * (frame.time + 5) + 2) * rate.frames)
      })
    })

    match fit(in_a_row(times), ticks_per_second, rate, halves) {
      some(timing) => expect fits.has(2 * timing.shift) and (timing.shift == 0) == fits.has(0)
      none => expect fits.is_empty()
    }
  }
}
