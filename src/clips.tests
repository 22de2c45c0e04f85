// Makes the timestamps that the tests work on.
import random
import ./frames { Frame, Time }

// Frames `from..to` of a recording that began at 0, rounded to the nearest tick.
pub fn recording(
  frames: Int,
  seconds: Int,
  ticks_per_second: Int,
  from: Int,
  to: Int,
) -> List<Time> {
  List<Time>.filled_by(to - from, i => {
    Int((i128(2 * (from + i)) * ticks_per_second * seconds + frames) / (2 * frames))
  })
}

// Frames `from..to` of film at 24000/1001 frames a second, in milliseconds.
pub fn film(from: Int, to: Int) -> List<Time> { recording(24000, 1001, 1000, from, to) }

// Two recordings that keep changing pace. The second begins before the first has ended.
pub fn two_recordings(seed: u64) -> (List<Time>, List<Time>) {
  var rng = random.new(seed)
  first = uneven(edit rng, 0)
  second = uneven(edit rng, first[first.size - 1] - rng.between(1, 500))
  (first, second)
}

fn uneven(edit rng: random.Rng, start: Time) -> List<Time> {
  var times: List<Time> = [start]
  for _ in 0..rng.below(5) {
    step = [0, 25, 40, 40, 80, 120][rng.below(6)]
    for _ in 0..rng.between(1, 7) { times.push(times[times.size - 1] + step) }
  }

  times
}

pub fn in_a_row(times: [Time]) -> List<Frame> {
  List.filled_by(times.size, slot => Frame { slot, time: times[slot] })
}
