# Notes

## Open questions
None.

## Rules that must always hold
A steady clock has a positive, finite rate. It *fits* a timestamp that's its frame's exact time,
rounded to the nearest tick. With `--halves up`, a half goes up. With `--halves either`, each half may
go either way, so a timestamp fits if it's at most half a tick off, and nothing further off does.

1. A stretch's rate and offset give back every one of its timestamps, exactly, with halves going down
   at just the frames that the report lists, and up at the rest. With `up` there are none to list.
   The rate and offset on an `also fits` line fit every timestamp too, but their halves aren't listed.
2. A stretch ends only when no steady rate could include the next frame.
3. No rate with a smaller denominator than the chosen one fits the stretch.
4. No frame is called dropped if a steady rate could explain the gap with fewer missing. So a slower
   rate that fits with nothing dropped wins over a drop.
5. Every frame is in exactly one stretch, in order, and gets exactly one new time.
6. A new time is the frame's exact time, rounded once to the new clock, with halves going up, so errors
   never build up. It's never held back or clamped, so it may step back at a repeated timestamp, or
   fall just below zero.
7. A clip that kept one steady clock and lost nothing is one stretch with no drops. With `either`,
   that's so whichever way each of its halves went.

## Other rules
- If several whole rates fit, the lowest is chosen.
- With `either`, a rate or an offset at the very end of its range fits, and may be chosen. There may
  be just one.
- A likely drop doesn't end a stretch. A frame is first tried with none missing, and only if no rate
  allows that are dropped frames considered.
- A gap is likely to be dropped frames only if the stretch would have lost no more frames than it
  had before the gap, and the old pace comes back: one of the next 8 steps is within half of the
  stretch's average step, or the clip ends with this frame. So a rate that halves starts a new
  stretch.
- Stretches are found from the first frame on, and neither their ends nor their drops are revised.
- A time that goes backward starts a new stretch. A repeated time needn't, since frames can come
  faster than ticks.
- Of the offsets that fit, those that put some frame of the clock, run on forever, exactly on a tick
  are preferred, and the one nearest the stretch's first timestamp is chosen. With `either`, the only
  offset that fits may put no frame on a tick, and then it's chosen.
- The new clock is a number of ticks a second, and not another frame rate. Each frame keeps its moment.
- Times that were always rounded down, or always up, fit with an offset that's half a tick away.
