// Judges whether a gap is likely to be dropped frames, and not a pause or a slower rate.
import ./frames { Frame, Slot, Time, max_frames }

// Whether it's likely that the next frame is in `slot`, and that the frames before it were dropped.
// `frames` is the stretch so far, and `coming` has the times of the next frame and of all that
// follow it. This is the rule in NOTES.md, and it shares nothing with the code that it checks.
pub spec fn is_likely(frames: [Frame], coming: [Time], slot: Int) -> Bool {
  lost = slot - frames.size
  frames.size >= 2
    and lost <= frames.size
    and (not reaches(coming, 1) or pace_returns(frames, coming))
}

// Whether the clip gets as far as `at` without ending or going backward.
spec fn reaches(coming: [Time], at: Int) -> Bool {
  at < coming.size and every i in 1..=at { coming[i - 1] <= coming[i] }
}

// Whether one of the next 8 steps is from a half to one and a half times the average step.
spec fn pace_returns(frames: [Frame], coming: [Time]) -> Bool {
  first = frames.first() else return false
  last = frames[frames.size - 1]
  ticks = last.time - first.time
  any at in 1..coming.size {
    at <= 8
      and reaches(coming, at)
      and ticks <= 2 * (coming[at] - coming[at - 1]) * (last.slot - first.slot) <= 3 * ticks
  }
}

// A gap is judged as if the clip ended just before a timestamp that goes backward.
pub proof fn next_recording_is_ignored(frames: [Frame], coming: [Time], end: Int) {
  require 0 < end < coming.size, coming[end] < coming[end - 1]
  claim every slot: Int {
    is_likely(frames, coming, slot) == is_likely(frames, coming[..end], slot)
  }
}

// How many steps after a gap are searched for the old pace.
const lookahead = 8

// Returns the latest slot that the next frame could plausibly have.
pub fn latest_slot(frames: [Frame], coming: [Time]) -> Slot {
  require 2 <= frames.size < max_frames, coming.size > 0
  spec next = frames[frames.size - 1].slot + 1
  proved require next <= 2 * frames.size
  claim next <= result
  claim every slot: Int {
    if slot > next { (slot <= result) == is_likely(frames, coming, slot) }
  }

  first = frames[0]
  last = frames[frames.size - 1]
  goes_on = coming.size > 1 and coming[1] >= coming[0]
  if goes_on and not resumes_pace(first, last, coming) { return last.slot + 1 }

  // A stretch can't lose more frames than it has had, since its clock isn't known well enough to
  // count them.
  2 * frames.size
}

// Whether one of the coming steps is within half of the average step from `first` to `last`.
fn resumes_pace(first: Frame, last: Frame, coming: [Time]) -> Bool {
  ticks = last.time - first.time
  slots = last.slot - first.slot
  for at in 1..min(coming.size, lookahead + 1) {
    step = coming[at] - coming[at - 1]
    if step < 0 { break }  // That's the next recording, which says nothing about this one.
    if 2 * (i128(step) * slots - ticks).abs() <= ticks { return true }
  }

  false
}
