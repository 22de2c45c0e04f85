# framerate

Recovers the exact frame rate behind timestamps that were rounded to whole ticks. It splits a clip
into stretches that each follow one steady clock, and gives each stretch's rate, offset and likely
dropped frames, and its frames' times on a new clock. It can also lay the clip on a timeline, as an
edit list with timecodes.

## Running it
Build it with `stet build -o tmp/framerate`. It reads a file or standard input, with each frame's
time on a line, in the order in which the frames are shown. Blank lines and lines that begin with `#`
are skipped.

    $ printf '%s\n' 0 42 83 125 209 250 1000 1040 1080 | tmp/framerate
    stretch 1: frames 1 to 6, ticks 0 to 250
      rate: 335/14 fps (23.928571)
      offset: 0 - 17/67 ticks
      possible rates: 23.923444 to 24.000000 fps
      also fits: 24000/1001 fps (23.976024), offset 0 ticks
      likely dropped: 1 before frame 5
      times at 90000 ticks a second:
        -23
        3738
        7500
        11261
        18783
        22544
    stretch 2: frames 7 to 9, ticks 1000 to 1080
      rate: 25 fps
      offset: 1000 ticks
      possible rates: 24.691358 to 25.316456 fps
      times at 90000 ticks a second:
        90000
        93600
        97200

| Option | What it sets | Default |
|-|-|-|
| `-t`, `--ticks N` | The input's ticks in a second | 1000 |
| `-n`, `--new-ticks N` | The new clock's ticks in a second | 90000 |
| `-s`, `--show NAME` | `stretches` leaves out the new times, and `times` prints only those, one for each input frame | `all` |
| `--halves NAME` | Which way the timestamps' halves were rounded: `up`, or `either` way | `up` |
| `--snap` | Gives each stretch the nearest standard rate within 1%, if that fits | |
| `--timeline RATE` | Prints an edit list for a timeline at this rate, in place of the report | |
| `--start TIMECODE` | The label of the timeline's first frame | `00:00:00:00` |

It exits with 1 for bad timestamps, 2 for a bad option or a file that it can't read, and 3 if the
report or the edit list couldn't be written. If its reader stops early, as `head` does, it exits
quietly with 141.

## Reading the report
The frame that's n periods into a stretch, counting dropped ones, is at `offset + n * ticks / rate`.
Rounding that to the nearest tick, with halves going up, gives its timestamp, except that a half goes
down at any frames that `halves rounded down` lists. Frames are numbered from 1, as they come in the
input.

Without `--snap`, `rate` is the fraction with the smallest denominator that fits, and the new times
follow it. That's only as exact as the clip is long: millisecond timestamps take 12 minutes to single
out 24000/1001, and 10 seconds of them give 2997/125. So `also fits` names any other standard rate that
explains the same timestamps. `possible rates` is rounded outward.

    $ awk 'BEGIN { for (n = 0; n < 18000; n++) print int(n * 1001 / 24 + 0.5) }' | tmp/framerate -s stretches
    stretch 1: frames 1 to 18000, ticks 0 to 750708
      rate: 24000/1001 fps (23.976024)
      offset: 0 ticks
      possible rates: 23.976022 to 23.976026 fps

## Snapping to a standard rate
Use `--snap` if the camera was set to a standard rate. Without it, these two seconds of film are at
983/41 fps:

    $ awk 'BEGIN { for (n = 0; n < 48; n++) print int(n * 1001 / 24 + 0.5) }' | tmp/framerate --snap -s stretches
    stretch 1: frames 1 to 48, ticks 0 to 1960
      rate: 24000/1001 fps (23.976024)
      offset: 0 ticks
      possible rates: 23.975251 to 23.977434 fps

A standard rate is *near* if a stretch's own rate differs from it by at most 1% of the standard rate, so
99 fps is near 100 and 98 isn't. The stretch takes the nearest, or the lower at a tie, and its offset,
halves and new times follow that. Its ends, its drops and its possible rates stay as they were.

A rate that doesn't fit the timestamps is never taken, however near it is: ten seconds at 24.1 fps
stay at 241/10. And where two fit, the nearer needn't be the camera's, so look at `also fits`.

## When to use `--halves either`
Use it if the timestamps' halves may not all have gone up: if they went to the even tick, as with
Python's `round`, or away from zero, or if the times were worked out in floating point. The sign is a
clip that should be steady, and comes out as many short stretches with rates that are slightly off.
With `either`, a timestamp fits if it's at most half a tick from its frame's exact time, on either
side. Without it, this clip is 208 stretches:

    $ awk 'BEGIN { for (n = 0; n < 18000; n++) printf "%.0f\n", n / (24000 / 1001) * 1000 }' | tmp/framerate --halves either -s stretches
    stretch 1: frames 1 to 18000, ticks 0 to 750708
      rate: 24000/1001 fps (23.976024)
      offset: 0 ticks
      possible rates: 23.976023 to 23.976024 fps
      halves rounded down: 543

The last line counts the frames that the stretch's rate and offset put exactly half a tick after their
timestamps. The full report lists them too, as in `halves rounded down: 2 (frames 4, 15)`. New times
still round halves up.

## Laying a clip on a timeline
`--timeline RATE` says which frame to show at each of a timeline's frames, which are called *places*.

    $ printf '%s\n' 0 42 83 125 250 292 292 334 375 | tmp/framerate --timeline 23.976 --start 01:00:00:00
    01:00:00:00 play 1 to 4
    01:00:00:04 hold 4 for 2
    01:00:00:06 play 5
    01:00:00:07 play 7 to 9
    timeline at 24000/1001 fps: length 10, held 2, skipped 1

Each line but the last begins with its first place's timecode. A `play` line is as long a run of
consecutive frames, at consecutive places, as there is, and a `hold` line covers a whole gap. Frames are
numbered as in the report. The last line counts places, held places and skipped frames.

If any timestamps are less than the one just before, the last line ends with their count, as in
`skipped 0, backward 3`. Each is taken as the start of a new recording, and that's right if recordings
were joined or the clock wrapped. But it can also mean a stray timestamp, a file that was cut off inside
its last number, or frames in decoding order, and then the edit list may be wrong:
`0 120 40 80 240 160 200 360 280 320` takes 18 places at 25 fps. Frames in decoding order need sorting
first, as by `sort -n`.

A frame goes straight after the one before it, unless that's more than 0.7 of a place from its exact
time. Then it leaves room for likely drops, or failing that goes to the nearest place. So jitter of up
to 0.7 of a place, less half a tick, counted from the first timestamp, doesn't become stutter, and sound
stays in sync. After a timestamp that goes backward, the clip plays straight on. NOTES.md has the rules
in full.

Where a tick is exactly one place, as in an AVI file with `-t 25 --timeline 25`, each frame simply goes
at its timestamp's place, unless `--halves either` is given. So a hold comes just where a frame was lost.
Where a tick is longer than a place, as with times in whole seconds, a recording that begins at RATE is
laid out from its first frame's exact time, and not its timestamp, so it keeps its opening frames.

RATE is a standard rate: `24`, `25`, `30`, `48`, `50`, `60`, `100`, `120`, `24000/1001` (or `23.976`),
`30000/1001` (or `29.97`), `48000/1001`, `60000/1001` (or `59.94`) or `120000/1001`. `-t` and `--halves`
apply, and `-n`, `-s` and `--snap` make no difference.

A timecode is `HH:MM:SS:FF`, with two digits each, or three for frames from 100. A second has RATE
frames, rounded up, and it wraps at 24 hours. A `;` before the frames, as in `--start '01:00:00;00'`,
chooses drop-frame. That leaves out labels 00 and 01 at 30000/1001, or 00 to 03 at 60000/1001, at the
start of each minute that isn't a multiple of ten. Any other rate, a start that the timeline doesn't
have, drop-frame at other rates, and `--start` without `--timeline` are bad options.

## Limits
One stray timestamp can leave a long hold on a timeline, since it looks just like a pause. At 25 fps,
`0 40 80 9000000120 160` holds its third frame for 225 million places. One that's too early does the
same, at the frame after it. So look at `held` and `backward` before you use an edit list.

With `--halves either`, a timestamp that's really one tick late can pass for a half. `0 40 81 120 160`
is one stretch at 25 fps, with an offset of half a tick and four halves rounded down.

A slower rate that fits with nothing dropped wins over a drop. So if a tick is about as long as a
frame, a drop can be missed: `0 1 2 3 5 6 7` at 25 ticks a second is 19 fps. With `--timeline 25` its hold
is still in the right place, but with `--halves either`, or on another timeline, the hold can come late
or be missed.

Where a tick is longer than a place, a clip can still lose its opening frames if RATE doesn't fit its
first stretch, and one lost frame can be enough for that. With 25, 25, 24, 25 and 25 frames in five whole
seconds, `-t 1 --timeline 25` skips the first 12.

Any two frames in order fit some rate, so a drop straight after a stretch's first frame shows as a
stretch of two slow frames: `0 67 100 167 200 267` comes out in pairs at 15 fps. NOTES.md says which gaps
count as drops.

A new time is never held back or clamped. It may step back at a repeated timestamp: in
`0 33 67 100 133 133 166 200`, the two 133s become 12000 and 11970. A first time of 0 may fall just
below zero, as in the first example.

Times go from -4e18 to 4e18, a second has up to 4,294,967,295 ticks, and a clip has up to 500 million
frames. That keeps every product within 128 bits, and nothing uses floating point. Ten million steady
frames, or 116 hours of film, take under a second and 240 MB. 500 million take a minute and 12 GB.

## What's proved
A *steady clock* is any fractional rate and offset. It *fits* if its times, rounded to the nearest tick,
are the timestamps. Halves go up, or with `--halves either` each may go either way.

For each stretch:
- Its rate and offset give back every one of its timestamps, with or without `--snap`.
- It ends only if no steady clock could include the next frame, either directly or after any number
  of drops that NOTES.md calls likely.
- Frames are only called dropped where NOTES.md calls that likely, and they're fewer than the frames
  that are there. No gap could have fewer, given the frames before it. A real drop can still be
  missed, as Limits says.
- A clip that kept one steady clock, and lost nothing, is never split or said to have dropped a frame.
- Nothing from a later backward timestamp onward changes where it ends, its drops, or its own rate and
  offset.
- With its drops, its possible rates are exactly the ones that fit. Its *own* rate, which it has without
  `--snap`, is the one of those with the smallest denominator, or the lowest if several are whole.
- With `--snap`, it takes the standard rate that's nearest its own, or the lower at a tie, if that's
  within 1% and fits. Otherwise it keeps its own rate and offset. Snapping doesn't change its ends,
  its drops or its possible rates.
- Every standard rate that fits is either its rate or is found for `also fits`, with an offset that fits.

For the report as it's printed, apart from the four lines under Only tested:
- Every frame is in exactly one stretch, in order. The headings and the lines about drops say so,
  with the right numbers.
- The line about halves counts just the frames that are exactly half a tick after their timestamps,
  and the full report lists them in order. Rounding halves down at those frames, and up at the rest,
  gives back every timestamp. If there are none, as with `up`, there's no line.
- Unless the times are left out, each frame gets exactly one new time. That's its exact time at its
  stretch's rate and offset, rounded once to the new clock.

For an edit list as it's printed:
- It has the report's stretches. Each follows RATE if that fits, or else the lowest standard rate that
  does, or else its own, with an offset that gives back every timestamp.
- Each frame goes at the place that NOTES.md gives it, by exact fractions. Where a tick is one place and
  halves go up, that's its timestamp's place.
- Sound stays in sync: no frame's place is further from its timestamp than 0.7 of a place plus half a
  tick, counting from the first frame, or from the latest that went backward. That's from its timestamp,
  or from its exact time where a tick is longer than a place and its stretch follows RATE.
- The lines cover every place once, in order, and no `play` line could be longer. Every frame is played
  once, in order, or counted as skipped, and the other totals are right too. They end with the count of
  backward timestamps just when there are any.
- Each line's timecode is the one that's reached by counting labels from the start, one for each place.
  A start that the timeline doesn't have, or drop-frame at another rate, gets no edit list.
- A clip that kept RATE and lost nothing is one `play` line of all its frames, however long its
  ticks. So is one that never goes backward, and whose timestamps, counted from the first, are each
  within 0.7 of a place, less half a tick, of consecutive places.

For both:
- Each line of input that isn't blank or a comment adds the number that's on it, or is refused. It's
  only refused if it isn't a time within the limits, or is a frame too many.
- There's no report or edit list if a line was refused, or if the input couldn't be read to its end.
- Once the options have been read, they're used unchanged, and the program exits with 0 just when it
  wrote the whole report or edit list.
- Within the limits above, parsing a line, finding the stretches and writing the answer can't overflow,
  panic or loop forever. That leaves out running out of memory, an input of 2^63 lines, and the library
  code that reads the options and the input.

**Only tested:**
- The lines `rate`, `offset`, `possible rates` and `also fits`: that they're there, and show the right
  numbers. The proofs stop at the exact fractions behind them.
- Which offset is chosen, of those that fit, and that the list of standard rates is right.
- That a timeline's stretches have the very offsets that the report gives, and that a lone frame's exact
  time is its timestamp.
- That nothing from a backward timestamp onward changes the places of the frames before it, or any
  other rate's offset.
- Reading the options: what each flag sets, the defaults, which rate each `--timeline` name stands for,
  and that `--start` takes every well-formed timecode.
- That the named file is the one that's read, that its times are handed on unchanged, and that good
  input always gets an answer. Also the error messages, and the exit codes other than 0.
- Speed and memory.

test/model.py works out whole reports and edit lists with Python's fractions and compares them byte for byte, and
test/exact.py checks the rules on the printed numbers. Other tests compare the search with a plain one
that tries every pair of frames. slow/largest_clip.sh runs 500 million frames, and is run by hand.
Each of these tries both settings of `--halves`, and the three scripts try `--snap` too.

## The code
| In src/ | |
|-|-|
| stretches.stet | Finds one stretch, snaps it, and states the main claims |
| stretches_lemmas.stet | Proves that the next recording changes no stretch before it |
| corridor.stet | Narrows the possible rates with two convex hulls, in constant time for each frame on average |
| corridor_hulls.stet, corridor_lemmas.stet | Prove that it keeps no rate that doesn't fit, and loses none that does |
| fraction.stet | Finds the simplest fraction in a range |
| timing.stet | Finds a rate's offset, and the new times |
| standards.stet | The standard rates, and which of them a rate is near |
| drops.stet | Judges which gaps are likely to be drops, and states that rule for the claims |
| placer.stet | Gives each frame its place on a timeline |
| cuts.stet | Gathers the places into runs and holds |
| timeline_rate.stet, timecode.stet | A timeline's rate, and its labels |
| placer_rules.stet, placer_lemmas.stet, timecode_rules.stet | Where the claims say that frames go and how labels count, and why the code agrees |
| frames.stet, steady.stet, steady_lemmas.stet | The limits, the ways of rounding halves, and what the claims mean by a steady clock |
| timestamps.stet, report.stet, edit_list.stet, output.stet, main.stet | The input, the output and the command line |
| report_layout.stet, edit_list_layout.stet | What the claims say that a report and an edit list are made of |
