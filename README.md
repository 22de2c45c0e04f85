# framerate

Recovers the exact frame rate behind timestamps that were rounded to whole ticks. It splits a clip
into stretches that each follow one steady clock, and gives each stretch's rate, offset and likely
dropped frames, and its frames' times on a new clock.

## Running it
Build it with `stet build -o tmp/framerate`. It reads a file or standard input, with each frame's
time on a line, in the order in which the frames are shown. Blank lines and lines that begin with `#`
are skipped.

    $ printf '%s\n' 0 42 83 125 209 250 1000 1040 1080 | tmp/framerate
    stretch 1: frames 1 to 6, ticks 0 to 250
      rate: 335/14 fps (23.928571)
      offset: 0 - 17/67 ticks
      possible rates: 23.923444 to 24.000000 fps
      also fits: 24000/1001 fps (23.976024), offset 0 ticks
      likely dropped: 1 before frame 5
      times at 90000 ticks a second:
        -23
        3738
        7500
        11261
        18783
        22544
    stretch 2: frames 7 to 9, ticks 1000 to 1080
      rate: 25 fps
      offset: 1000 ticks
      possible rates: 24.691358 to 25.316456 fps
      times at 90000 ticks a second:
        90000
        93600
        97200

| Option | What it sets | Default |
|-|-|-|
| `-t`, `--ticks N` | The input's ticks in a second | 1000 |
| `-n`, `--new-ticks N` | The new clock's ticks in a second | 90000 |
| `-s`, `--show NAME` | `stretches` leaves out the new times, and `times` prints only those, one for each input frame | `all` |

It exits with 1 for bad timestamps, 2 for a bad option or a file that it can't read, and 3 if the
report couldn't be written.

## Reading the report
The frame that's n periods into a stretch, counting dropped ones, is at `offset + n * ticks / rate`.
Rounding that to the nearest tick, with halves going up, gives its timestamp. Frames are numbered
from 1, as they come in the input.

`rate` is the fraction with the smallest denominator that fits, and the new times follow it. That's
only as exact as the clip is long: millisecond timestamps take 12 minutes to single out 24000/1001,
and 10 seconds of them give 2997/125. So `also fits` names any standard rate that explains the same
timestamps. `possible rates` is rounded outward.

    $ awk 'BEGIN { for (n = 0; n < 18000; n++) print int(n * 1001 / 24 + 0.5) }' | tmp/framerate -s stretches
    stretch 1: frames 1 to 18000, ticks 0 to 750708
      rate: 24000/1001 fps (23.976024)
      offset: 0 ticks
      possible rates: 23.976022 to 23.976026 fps

A drop needs a clock to be measured against. One that comes straight after a stretch's first frame
shows as a stretch of two slow frames, and if a tick is about as long as a frame, a slightly slower
rate may explain the gap. NOTES.md says which gaps count as drops.

## Limits
Times go from -4e18 to 4e18, a second has up to 4,294,967,295 ticks, and a clip has up to 500 million
frames. That keeps every product within 128 bits, and nothing uses floating point. Ten million steady
frames, or 116 hours of film, take under a second and 240 MB. 500 million take a minute and 12 GB.

## What's proved
For each stretch, and against every steady clock with a fractional rate and offset:
- It ends only if no steady clock could include the next frame, either directly or after as many
  drops as are judged likely. That judgment is only tested.
- No gap in it could have fewer dropped frames, given the frames before it. A clip that kept one
  steady clock is never split, or said to have dropped a frame.
- No rate that fits it, with those drops, has a smaller denominator or is outside its possible rates.
- A new time is the frame's exact time at that rate and offset, rounded once to the new clock.

**Checked on every run:** each reported rate and offset gives back every timestamp in its stretch. The
check is proved right, and the program would stop with a panic if the chosen rate failed it.

**Only tested:** that this check never fails and nothing overflows; that every rate in the range does
fit; reading the input; stepping from one stretch to the next; and printing the report. The tests
compare the search with a plain one that tries every pair of frames, and test/exact.py checks the
printed report with Python's fractions.

## The code
| In src/ | |
|-|-|
| stretches.stet | Finds one stretch, and states the main claims |
| corridor.stet | Narrows the possible rates with two convex hulls, in constant time for each frame on average |
| fraction.stet | Finds the simplest fraction in a range |
| timing.stet | Finds a rate's offset, and the new times |
| drops.stet | Judges which gaps are likely to be drops |
| frames.stet, steady.stet | The limits, and what the claims mean by a steady clock |
| timestamps.stet, report.stet, main.stet | The input, the output and the command line |
