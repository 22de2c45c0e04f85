# Notes
README.md explains the terms.

## Open questions
None.

## Rules that must always hold
A steady clock's rate is positive and finite. With `--halves either`, it fits a timestamp that's at most
half a tick off, and none further off, so a rate or an offset at the very end of its range may be chosen.

1. A stretch's rate and offset give back every one of its timestamps, exactly, with halves going down
   at just the frames that the report lists, and up at the rest. With `up` there are none to list.
   The rate and offset on an `also fits` line fit every timestamp too, but their halves aren't listed.
2. A stretch ends only when no steady rate could include the next frame, even after likely drops. So a
   timestamp that goes backward starts a new one, but a repeated timestamp needn't.
3. No rate with a smaller denominator than a stretch's own fits it, and nor does a lower whole rate.
4. No frame is called dropped if, given the frames before it, a steady rate could explain the gap with
   fewer missing, or with none.
5. Every frame is in exactly one stretch, in order, and gets exactly one new time.
6. A new time is the frame's exact time, rounded once to the new ticks, with halves always going up, so
   errors never build up. It's never held back or clamped.
7. A clip that kept one steady clock and lost nothing is one stretch with no drops. With `either`,
   that's so whichever way each of its halves went.
8. The frames before a backward timestamp have the stretches, drops, new times and places that they'd
   have if the clip ended there.

A timeline's first frame goes at its first place, and a frame whose timestamp goes backward takes the
next place after the previous frame's. Places are counted from the latest such frame, whose place stands
for its timestamp. But where a tick is longer than a place, and that frame's stretch follows RATE, its
place stands for its exact time.

9. Sound stays in sync, however long the clip: counted in that way, no frame's place is further from
   its timestamp than 0.7 of a place plus half a tick.
10. An edit list's lines cover every place once, in order, each with the right timecode. Every frame is
    played once, in order, or counted as skipped.
11. A clip that kept RATE and lost nothing is one `play` line of all its frames, however long its
    ticks. So is one that never goes backward, and whose timestamps, counted from the first, are each
    within 0.7 of a place, less half a tick, of consecutive places.
12. Where a tick is exactly one place and halves are `up`, every frame is at its timestamp's place,
    whatever its exact time.
13. Snapping never changes where a stretch begins or ends, or which frames are called dropped.

## Other rules
- A gap is likely to be dropped frames only if the stretch would have lost no more frames than it
  had before the gap, and the old pace comes back: one of the next 8 steps is within half of the
  stretch's average step, or the clip ends with this frame. So a rate that halves starts a new stretch.
- Stretches are found from the first frame on, and neither their ends nor their drops are revised.
- Of the offsets that fit, those that put some frame of the clock, run on forever, exactly on a tick
  are preferred, and the one nearest the stretch's first timestamp is chosen. With `either`, the only
  offset that fits may put no frame on a tick, and then it's chosen.
- Times that were always rounded down, or always up, fit with an offset that's half a tick away.
- `--snap` measures its 1% exactly, and of the standard rate, so 99 fps is near 100 and 98 isn't. It takes
  the nearest, or the lower at a tie. If that doesn't fit, the stretch keeps its own rate and offset
  (rule 1). If it does, the halves that are listed are that rate's.
- On a timeline, a stretch's exact times follow RATE if it fits, or else the lowest standard rate that
  fits, or else its own, with the offset that the report gives for that rate. A lone frame's exact time
  is its timestamp.
- A frame that isn't the first, doesn't go backward and isn't placed by rule 12 goes one place after the
  previous frame if that's at most 0.7 of a place from its exact time, even after a likely drop, real or
  not. Otherwise it leaves room for the likely drops between them, if that place is within 0.7. Failing
  that, it goes to the nearest place, with halves going up, but never before the previous frame's.
- One `hold` line covers a whole gap, with the frame before it. The timeline ends at the last frame's place.
- A timecode's parts have two digits each, or three for frames from 100. A second has RATE frames,
  rounded up, and the day wraps at 24 hours. Drop-frame leaves out labels 00 and 01 at 30000/1001, or 00
  to 03 at 60000/1001, at the start of each minute that isn't a multiple of ten.
- A rate or a start has to be written just as it would be printed, apart from the three rates' short
  names. So `25/1`, `119.88`, `1:00:00:00` and `00:00:00:005` are bad options. So are a start that the
  timeline doesn't have, drop-frame at any other rate, and a bad `-n` or `-s`, even with `--timeline`.
