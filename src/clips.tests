// Makes the timestamps that the tests work on.
import ./frames { Frame, Time }

// Frames `from..to` of a recording that began at 0, rounded to the nearest tick.
pub fn recording(
  frames: Int,
  seconds: Int,
  ticks_per_second: Int,
  from: Int,
  to: Int,
) -> List<Time> {
  List<Time>.filled_by(to - from, i => {
    Int((i128(2 * (from + i)) * ticks_per_second * seconds + frames) / (2 * frames))
  })
}

// Frames `from..to` of film at 24000/1001 frames a second, in milliseconds.
pub fn film(from: Int, to: Int) -> List<Time> { recording(24000, 1001, 1000, from, to) }

pub fn in_a_row(times: [Time]) -> List<Frame> {
  List.filled_by(times.size, slot => Frame { slot, time: times[slot] })
}
