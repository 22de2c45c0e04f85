// Judges whether a gap is likely to be dropped frames, and not a pause or a slower rate.
import ./frames { Frame, Slot, Time, max_frames }

// How many steps after a gap are searched for the old pace.
const lookahead = 8

// Returns the latest slot that the next frame could plausibly have. `frames` is the stretch so far,
// and `coming` has the times of the next frame and of all that follow it.
pub fn latest_slot(frames: [Frame], coming: [Time]) -> Slot {
  require 2 <= frames.size < max_frames, coming.size > 0

  first = frames[0]
  last = frames[frames.size - 1]
  if coming.size > 1 and not resumes_pace(first, last, coming) { return last.slot + 1 }

  // A stretch can't lose more frames than it has had, since its clock isn't known well enough to
  // count them.
  2 * frames.size
}

// Whether one of the coming steps is within half of the average step from `first` to `last`.
fn resumes_pace(first: Frame, last: Frame, coming: [Time]) -> Bool {
  ticks = last.time - first.time
  slots = last.slot - first.slot
  for at in 1..min(coming.size, lookahead + 1) {
    step = coming[at] - coming[at - 1]
    if 2 * (i128(step) * slots - ticks).abs() <= ticks { return true }
  }

  false
}
