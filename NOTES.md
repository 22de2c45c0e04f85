# Notes

## Open questions
- **Do clips come with halves rounded to the even tick?** The spec doesn't say how times were
  rounded. They're taken to be rounded to the nearest tick, with halves going up. Times that were
  always rounded down or up fit too, with an offset that's half a tick away. But Python's `round` and
  printf's `%.0f` send halves to the even tick, and in milliseconds every 24th frame of 24000/1001 is
  on a half. 18,000 such frames come out as 375 stretches, none of which names that rate. Halves that
  went away from zero can hide the rate too, if some times are negative. The alternative is an option
  that names the rounding. Letting a half go either way would be simpler, but then a rate and an
  offset would no longer say what each timestamp is, and would fit some clips that aren't steady.
- **Does a dropped frame end a stretch?** The spec asks for each stretch's likely dropped frames, and
  also says that a stretch ends only when no steady rate could include the next frame. If any number
  of frames could be missing, every clip would be one stretch. So a frame is first tried with none
  missing. Only if no rate allows that are dropped frames considered, and then only where they're
  likely (below). The stretch then goes on, so that a few drops don't hide the exact rate.
- **Should a gap be called a drop even where a slower rate explains it?** Today it isn't, since the
  spec's rate comes first. That hides drops in two cases. If a tick is one frame long, `0 1 2 3 5 6 7`
  at 25 ticks a second is 19 fps with none dropped. And any two frames fit some rate, so a drop
  straight after a stretch's first frame makes a stretch of two slow ones. If that keeps happening, as
  in `0 67 100 167 200 267`, the whole clip comes out in pairs at 15 fps, though without its first
  frame it's one stretch at 30 fps. The alternative is to look ahead for the pace, and prefer drops.
  Then a slower rate that fits, with none dropped, would sometimes be passed over.
- **What is "a new clock"?** Taken to be another number of ticks a second, and not another frame
  rate. Each frame keeps its moment.
- **May the new times step back where the timestamps don't?** Today they can, by less than one of the
  input's ticks, where one stretch ends and the next begins on the same timestamp. In
  `0 33 67 100 133 133 166 200`, the two 133s become 12000 and 11970. A first time of 0 can likewise
  become negative. The alternative is to hold such a time at the one before it, or at 0, which would
  be an exception to rule 6.

## Rules that must always hold
1. A reported rate and offset give back every timestamp in their stretch, exactly.
2. A stretch ends only when no steady rate could include the next frame.
3. No rate with a smaller denominator than the chosen one fits the stretch.
4. No frame is called dropped if a steady rate could explain the gap with fewer missing.
5. Every frame is in exactly one stretch, in order, and gets exactly one new time.
6. A new time is the frame's exact time, rounded once to the new clock, so errors never build up.

## Other rules
- If several whole rates fit, the lowest is chosen.
- A gap is likely to be dropped frames only if the stretch would have lost no more frames than it
  had before the gap, and the old pace comes back: one of the next 8 steps is within half of the
  stretch's average step, or the clip ends with this frame. So a rate that halves starts a new
  stretch.
- Stretches are found from the first frame on, and neither their ends nor their drops are revised.
- A time that goes backward starts a new stretch. A repeated time needn't, since frames can come
  faster than ticks.
- Of the offsets that fit, those that put some frame of the clock, run on forever, exactly on a tick
  are preferred, and the one nearest the stretch's first timestamp is chosen.
