# Notes

## Open questions
None.

## Rules that must always hold
A steady clock has a positive, finite rate. It *fits* a timestamp that's its frame's exact time,
rounded to the nearest tick. With `--halves up`, a half goes up. With `--halves either`, each half may
go either way, so a timestamp fits if it's at most half a tick off, and nothing further off does.

1. A stretch's rate and offset give back every one of its timestamps, exactly, with halves going down
   at just the frames that the report lists, and up at the rest. With `up` there are none to list.
   The rate and offset on an `also fits` line fit every timestamp too, but their halves aren't listed.
2. A stretch ends only when no steady rate could include the next frame.
3. No rate with a smaller denominator than the chosen one fits the stretch, unless it was snapped.
4. No frame is called dropped if a steady rate could explain the gap with fewer missing. So a slower
   rate that fits with nothing dropped wins over a drop.
5. Every frame is in exactly one stretch, in order, and gets exactly one new time.
6. A new time is the frame's exact time, rounded once to the new clock, with halves going up, so errors
   never build up. It's never held back or clamped, so it may step back at a repeated timestamp, or
   fall just below zero.
7. A clip that kept one steady clock and lost nothing is one stretch with no drops. With `either`,
   that's so whichever way each of its halves went.
8. Nothing from a backward timestamp onward changes the stretches, drops, new times or places of the
   frames before it.

A timeline's frames are *places*, 1/RATE seconds apart. The first frame goes at the first place, and a
frame whose timestamp goes backward takes the next place after the previous frame's. Places are counted
from the latest such frame, whose place stands for its timestamp. But where a tick is longer than a
place, and that frame's stretch follows RATE, its place stands for its exact time.

9. Sound stays in sync, however long the clip: counted in that way, no frame's place is further from
   its timestamp than 0.7 of a place plus half a tick.
10. An edit list's lines cover every place once, in order, each with the right timecode. Every frame is
    played once, in order, or counted as skipped.
11. A clip that kept RATE and lost nothing is one `play` line of all its frames, however long its
    ticks. So is one that never goes backward, and whose timestamps, counted from the first, are each
    within 0.7 of a place, less half a tick, of consecutive places.
12. Where a tick is exactly one place and halves are `up`, every frame is at its timestamp's place,
    whatever its exact time. That comes before the rule for placing frames below.

`--snap` may give a stretch a standard rate in place of its *own*, which is the one that it has without.

13. Snapping never changes where a stretch begins or ends, or which frames are called dropped.
14. Without `--snap`, nothing is snapped, and no time is spent on it.

## Other rules
- If several whole rates fit, the lowest is the stretch's own.
- A standard rate is *near* if the stretch's own differs from it by at most 1% of the standard rate,
  compared exactly. `--snap` takes the nearest of those, or the lower at a tie, if it fits (rule 1).
  It never takes one that doesn't. The offset, the halves and the new times then follow that rate, and
  `also fits` has the other standard rates. An edit list is never snapped.
- With `either`, a rate or an offset at the very end of its range fits, and may be chosen. There may
  be just one.
- A likely drop doesn't end a stretch. A frame is first tried with none missing, and only if no rate
  allows that are dropped frames considered.
- A gap is likely to be dropped frames only if the stretch would have lost no more frames than it
  had before the gap, and the old pace comes back: one of the next 8 steps is within half of the
  stretch's average step, or the clip ends with this frame. So a rate that halves starts a new
  stretch. A gap is judged as if the clip ended just before the next timestamp that goes backward.
- Stretches are found from the first frame on, and neither their ends nor their drops are revised.
- A time that goes backward starts a new stretch. A repeated time needn't, since frames can come
  faster than ticks.
- Of the offsets that fit, those that put some frame of the clock, run on forever, exactly on a tick
  are preferred, and the one nearest the stretch's first timestamp is chosen. With `either`, the only
  offset that fits may put no frame on a tick, and then it's chosen.
- The new clock is a number of ticks a second, and not another frame rate. Each frame keeps its moment.
- Times that were always rounded down, or always up, fit with an offset that's half a tick away.
- On a timeline, stretches and likely drops are the report's. A stretch's exact times follow RATE if it
  fits, or else the lowest standard rate that fits, or else its own, with the offset that the report
  gives for that rate. A lone frame's exact time is its timestamp.
- A frame that isn't the first, and doesn't go backward, goes one place after the previous frame if
  that's at most 0.7 of a place from its exact time, even after a likely drop, real or not. Otherwise it
  leaves room for the likely drops between them, if that place is within 0.7. Failing that, it goes to
  the nearest place, with halves going up, but never before the previous frame's.
- Where frames share a place, the last is shown and the others are skipped. An empty place holds the
  frame before it. The timeline ends at the last frame's place.
- A rate or a start has to be written just as it would be printed, apart from the three rates' short
  names. So `25/1`, `119.88`, `1:00:00:00` and `00:00:00:005` are bad options.
- `-n` and `-s` make no difference to an edit list, but a bad value for either is still refused.
