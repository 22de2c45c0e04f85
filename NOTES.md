# Notes

## Open questions
- **Does a dropped frame end a stretch?** The spec asks for each stretch's likely dropped frames, and
  also says that a stretch ends only when no steady rate could include the next frame. If any number
  of frames could be missing, every clip would be one stretch. So a frame is first tried with none
  missing. Only if no rate allows that are dropped frames considered, and then only where they're
  likely (below). The stretch then goes on, so that a few drops don't hide the exact rate.
- **How were the times rounded?** Taken to be to the nearest tick, with halves going up. Times that
  were always rounded down or up fit too, with an offset that's half a tick away. Times whose halves
  went to the even tick follow no such rule, and are split where two halves disagree.
- **What is "a new clock"?** Taken to be another number of ticks a second, and not another frame
  rate. Each frame keeps its moment.

## Rules that must always hold
1. A reported rate and offset give back every timestamp in their stretch, exactly.
2. A stretch ends only when no steady rate could include the next frame.
3. No rate with a smaller denominator than the chosen one fits the stretch.
4. No frame is called dropped if a steady rate could explain the gap with fewer missing.
5. Every frame is in exactly one stretch, in order, and gets exactly one new time.
6. A new time is the frame's exact time, rounded once to the new clock, so errors never build up.

## Other rules
- If several whole rates fit, the lowest is chosen.
- A gap is likely to be dropped frames only if the stretch would have lost no more frames than it
  had before the gap, and the old pace comes back: one of the next 8 steps is within half of the
  stretch's average step, or the clip ends with this frame. So a rate that halves starts a new
  stretch.
- Stretches are found from the first frame on, and neither their ends nor their drops are revised.
- A time that goes backward starts a new stretch. A repeated time needn't, since frames can come
  faster than ticks.
- Of the offsets that fit, those that put some frame of the clock, run on forever, exactly on a tick
  are preferred, and the one nearest the stretch's first timestamp is chosen.
