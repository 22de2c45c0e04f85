# framerate

A video clip records when each frame is shown as a *timestamp*, which is a whole number of *ticks*, such
as milliseconds. That rounding hides frame rates like 24000/1001. This command recovers the exact rate,
shows where the clip stops keeping to it, and gives every frame a new time, in ticks of your choice. It
can also lay the clip on an editor's timeline.

## Running it
Build it with `stet build -o tmp/framerate`. It reads a file or standard input that has one timestamp on
each line, in the order in which the frames are shown. It skips blank lines and lines that begin with `#`.

    $ printf '%s\n' 0 42 83 125 209 250 | tmp/framerate
    stretch 1: frames 1 to 6, ticks 0 to 250
      rate: 335/14 fps (23.928571)
      offset: 0 - 17/67 ticks
      possible rates: 23.923444 to 24.000000 fps
      also fits: 24000/1001 fps (23.976024), offset 0 ticks
      likely dropped: 1 before frame 5
      times at 90000 ticks a second:
        -23
        3738
        7500
        11261
        18783
        22544

A *steady clock* is a rate and an *offset*, which is the time of its first frame. It takes each frame
1/rate seconds after the one before, at that frame's *exact time*. It *fits* if those times, rounded to
the nearest tick, are the timestamps. A *drop* is a frame that the clock took but the clip lacks. The
report splits the clip into *stretches*, each of which one steady clock fits, and numbers the frames from
1, as they come in the input.

- `rate` is the stretch's *own rate*, which is the fraction with the smallest denominator that fits.
- `possible rates` is the range of all the rates that fit, rounded outward.
- `also fits` names any other *standard rate* that fits. Those are 24, 25, 30, 48, 50, 60, 100 and 120,
  and 24000/1001, 30000/1001, 48000/1001, 60000/1001 and 120000/1001.
- `times` has the new times, which are the exact times rounded to the new ticks.

| Option | What it does | Default |
|-|-|-|
| `-t`, `--ticks N` | It sets the input's ticks in a second. | 1000 |
| `-n`, `--new-ticks N` | It sets the new ticks in a second. | 90000 |
| `-s`, `--show NAME` | `stretches` leaves out the new times, and `times` prints only those. | `all` |
| `--snap` | It prefers a standard rate to a stretch's own. | |
| `--halves NAME` | It says whether half a tick was rounded `up`, or `either` way. | `up` |
| `--timeline RATE` | It lays the clip on a timeline, in place of the report. | |
| `--start TIMECODE` | It labels the timeline's first frame, and needs `--timeline`. | `00:00:00:00` |

The command exits with 1 for bad timestamps, 2 for a bad option or a file that it can't read, and 3 if
its answer couldn't be written. If its reader stops early, as `head` does, it exits quietly with 141.

### If the camera had a standard rate
A stretch's own rate is only as exact as the stretch is long: millisecond timestamps take 12 minutes to
single out 24000/1001. `--snap` gives a stretch the nearest standard rate within 1%, if that fits, and
its offset and new times follow. Where two fit, the nearer needn't be the camera's, so look at
`also fits`. Without `--snap`, these two seconds of film are at 983/41 fps:

    $ awk 'BEGIN { for (n = 0; n < 48; n++) print int(n * 1001 / 24 + 0.5) }' | tmp/framerate --snap -s stretches
    stretch 1: frames 1 to 48, ticks 0 to 1960
      rate: 24000/1001 fps (23.976024)
      offset: 0 ticks
      possible rates: 23.975251 to 23.977434 fps

### If a steady clip comes out as many stretches
Its halves may not all have gone up. That happens with floating point, and with rounding to the even
tick or away from zero. `--halves either` lets each half go either way. The report then counts the frames
whose halves went down, and lists them too unless `-s stretches` is given. Without it, this clip is 208
stretches:

    $ awk 'BEGIN { for (n = 0; n < 18000; n++) printf "%.0f\n", n / (24000 / 1001) * 1000 }' | tmp/framerate --halves either -s stretches
    stretch 1: frames 1 to 18000, ticks 0 to 750708
      rate: 24000/1001 fps (23.976024)
      offset: 0 ticks
      possible rates: 23.976023 to 23.976024 fps
      halves rounded down: 543

### Laying a clip on a timeline
A timeline's frames are called *places*, and each has a *timecode*, written `HH:MM:SS:FF`. `--timeline`
prints an *edit list*, which says which of the clip's frames to show at each place. RATE is a standard
rate, or `23.976`, `29.97` or `59.94` for short. `-n`, `-s` and `--snap` make no difference to it.

    $ printf '%s\n' 0 42 83 125 250 292 292 334 375 | tmp/framerate --timeline 23.976 --start 01:00:00:00
    01:00:00:00 play 1 to 4
    01:00:00:04 hold 4 for 2
    01:00:00:06 play 5
    01:00:00:07 play 7 to 9
    timeline at 24000/1001 fps: length 10, held 2, skipped 1

A `play` line shows consecutive frames at consecutive places, and a `hold` line repeats a frame to fill
a gap. A frame is *skipped* if the next one takes its place. A timestamp *goes backward* if it's less than
the one before. That's taken as the start of a new recording, which plays straight on, and the last line
then ends with a count, such as `backward 3`.

At 29.97 or 59.94, a `;` before the frames, as in `--start '01:00:00;00'`, chooses *drop-frame* timecode,
which leaves out a few labels to keep up with real time.

## Limits
A list such as `0 40 80` stands for an input with those timestamps.

- Timestamps go from -4e18 to 4e18, a second has up to 4,294,967,295 ticks, and a clip has up to 500
  million frames. Ten million steady frames take under a second and 240 MB, and 500 million take a
  minute and 12 GB.
- A pause can pass for drops, and pull the rate off a standard one.
  `{ seq 0 40 3960; seq 6001 40 9961; }` is one stretch at 4999/200, with 50 frames dropped.
- A slower rate that fits with nothing dropped wins over a drop. So a drop can be missed if a tick is
  about as long as a frame: `0 1 2 3 5 6 7` with `-t 25` is 19 fps. With `--timeline 25` its hold is still
  in the right place, but with `--halves either`, or on another timeline, it can come late or be missed.
- Any two frames in order fit some rate, so a drop straight after a stretch's first frame shows as a
  stretch of two slow frames. `0 67 100 167 200 267` comes out in pairs at 15 fps.
- With `--halves either`, a timestamp that's really a tick late can pass for a half. `0 40 81 120 160` is
  one stretch at 25 fps, with an offset of half a tick and four halves rounded down.
- A new time can fall just below zero, as in the first example, or step back at a repeated timestamp. In
  `0 33 67 100 133 133 166 200`, the two 133s become 12000 and 11970.
- One stray timestamp looks like a pause, and can leave a long hold. With `--timeline 25`,
  `0 40 80 9000000120 160` holds its third frame for 225 million places. One that's too early does the
  same, at the frame after it. So look at `held` and `backward` before you use an edit list.
- Frames in decoding order need sorting first, as by `sort -n`. Otherwise
  `0 120 40 80 240 160 200 360 280 320` takes 18 places with `--timeline 25`.
- Where a tick is longer than a place, a clip can lose its opening frames if RATE doesn't fit its first
  stretch, and one lost frame can be enough. With 25, 25, 24, 25 and 25 frames in five whole seconds,
  `-t 1 --timeline 25` skips the first 12.
- A file that's cut off inside its last number is taken as whole, by the report and the edit list alike.
- `--help` exits with 101 if it can't be written.

## What's proved
NOTES.md has the exact rules, including which gaps are *likely* drops and where a frame is placed.

These are proved of each stretch:
- Its rate and offset fit, with or without `--snap`. With its drops, its possible rates are exactly the
  ones that fit, and its own rate has the smallest denominator of those, or is the lowest whole one.
- It ends only if no steady clock could include the next frame, even after likely drops.
- Its drops are all likely, and are fewer than its frames. No gap could have fewer, given the frames
  before it.
- A clip that kept one steady clock, and lost nothing, is one stretch with no drops.
- Nothing from a later backward timestamp onward changes its end, its drops, or its own rate and offset.
- `--snap` chooses its rate as NOTES.md says, and never changes its ends, its drops or its possible rates.
- Every other standard rate that fits is found, with an offset that fits.

These are proved of the report as it's printed:
- Every frame is in exactly one stretch, in order, and the headings and the lines about drops have the
  right numbers.
- The line about halves counts just the frames that are exactly half a tick after their timestamps, and
  the full report lists them in order. If there are none, there's no line.
- Unless the times are left out, each frame gets one new time, which is its exact time rounded once.

These are proved of an edit list as it's printed:
- It has the report's stretches. Each follows the rate that NOTES.md gives it, with an offset that fits,
  and each frame goes at the place that NOTES.md gives it.
- Sound stays in sync. No place is further from its frame's timestamp than 0.7 of a place plus half a
  tick, counted as rule 9 of NOTES.md says.
- The lines cover every place once, in order, and no `play` line could be longer. Every frame is played
  once, in order, or counted as skipped, and all the totals are right.
- Each timecode is the one that's reached by counting labels from the start. A start that the timeline
  doesn't have, or drop-frame at another rate, gets no edit list.
- A clip that kept RATE and lost nothing is one `play` line. So is one that never goes backward, and
  whose timestamps, counted from the first, are each within 0.7 of a place, less half a tick, of
  consecutive places.

These are proved of the command:
- Each line that isn't blank or a comment adds the number that's on it, or is refused because it isn't a
  timestamp within the limits. There's no answer if a line was refused, or the input couldn't all be read.
- Once the options have been read, they're used unchanged, and the exit code is 0 just when the whole
  answer was written.
- Parsing a line, finding the stretches and writing the answer can't overflow, panic or loop forever. That
  leaves out running out of memory, an input of 2^63 lines, and the library code that reads the options
  and the input.

## What's only tested
- The proofs stop at the exact fractions behind the lines `rate`, `offset`, `possible rates` and
  `also fits`. Tests check that those lines are there, and show the right numbers.
- Tests check which offset is chosen, of those that fit, that an edit list uses the report's offsets,
  that a lone frame's exact time is its timestamp, and that the list of standard rates is right.
- Tests check that nothing from a backward timestamp onward changes the earlier frames' places, or the
  offset of any rate but a stretch's own.
- Tests check how the options are read, including their defaults, the names of rates, and that `--start`
  takes every well-formed timecode.
- Tests check that the named file is the one that's read, that its timestamps are handed on unchanged,
  and that good input always gets an answer. They also check the messages and the other exit codes.
- Speed and memory are only measured.

`stet prove` checks the proofs, and `stet test --scripts` runs the tests.

## The files
| File | What it does |
|-|-|
| src/main.stet, timestamps.stet | They read the command line and the input. |
| src/frames.stet | It has the limits, and the ways of rounding halves. |
| src/steady.stet, steady_lemmas.stet | They say what the proofs mean by a steady clock. |
| src/stretches.stet, stretches_lemmas.stet | They find one stretch, and state and prove its rules. |
| src/stretches_rates.stet | It chooses among the rates that fit a stretch. |
| src/corridor.stet, corridor_hulls.stet, corridor_lemmas.stet | They narrow the possible rates frame by frame, and prove that right. |
| src/drops.stet | It judges which gaps are likely drops. |
| src/fraction.stet | It finds the simplest fraction in a range. |
| src/timing.stet | It finds a rate's offset, and the new times. |
| src/standards.stet | It lists and names the standard rates, and finds the one that's near a rate. |
| src/placer.stet, placer_cursor.stet | They go through a clip, and give each frame its place. |
| src/placer_rules.stet, placer_lemmas.stet, placer_whole_clips.stet | They state where frames go, and prove what follows from that. |
| src/cuts.stet | It gathers the places into plays and holds. |
| src/timecode.stet, timecode_rules.stet | They label the places, and state how labels count. |
| src/report.stet, edit_list.stet, output.stet | They print the answer. |
| src/report_layout.stet, edit_list_layout.stet | They state what has to be printed. |
| src/*.tests | Most test the module of the same name. main.tests lists the tests of the whole command, clips.tests makes clips, and plain.tests is a slow search to compare with. |
| test/model.py | It works out whole answers in Python, and compares them byte for byte. |
| test/exact.py | It checks the rules on the printed numbers, independently of the model. |
| test/long_clip.sh, lost_input.py, lost_output.sh | They try long clips, and input and output that break off. |
| slow/largest_clip.sh | It tries 500 million frames, and is run by hand. |
