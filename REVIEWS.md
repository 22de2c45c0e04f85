# Reviews

## 2027-01-07, at fbb1cb9
**No bug found.**

### What was tried
- A new checker of the printed reports, with exact fractions and every pair of frames, on about 280,000
  stretches. It ran every clip of five steps from -1 to 3 ticks, and shots at and near the standard
  rates, with drops, rounded in five ways. It used 1 to 10^9 ticks a second, both `--halves`, and
  `--snap` on and off. test/model.py also passed with three new seeds.
- `--snap` on each standard rate, at every length up to 1,300 frames, on four clocks.
- Odd input: CR LF, a byte-order mark, signs, decimals, a NUL, a 50 MB comment, and times at and past
  the limits. Also links, pipes, odd file names, bad and repeated options, a full or closed output, and
  the program's own output as its input.
- Ten million frames that were steady, backward, jittery, all equal, full of drops or slowly drifting.
  None took over 6 seconds. slow/largest_clip.sh passed, and README.md's examples print what they show.

### For the owner to decide
Each of these follows the rules in README.md and NOTES.md, but could hurt a user. The worst is first.

1. **Where a tick is one frame, a lone drop is missed, however long the clip.** That's the usual clock
   of an AVI file. `{ seq 0 29999; seq 30001 90000; }` with `-t 25` is an hour at 25 fps, less one frame.
   It's reported at 60024/2401 fps, with no drop. With `--timeline 25`, the hold comes after frame 42005
   and not 30000, so eight minutes of picture are a frame early. On a shorter clip, `--halves either`
   gave no hold at all. Should a standard rate with a drop win over an odd rate with none?
2. **One stray or misordered timestamp stretches an edit list, with no warning.** With `--timeline 25`,
   `1000000 1000040 0 1000120 1000160` holds a frame for 25,002 places. Ten frames in decoding order,
   `0 120 40 80 240 160 200 360 280 320`, take 18 places, so the picture falls ever further behind the
   original sound. Should the totals say how many timestamps went backward?
3. **`--snap` can pick a standard rate that isn't the camera's, even on perfect timestamps.** `seq 0 19`
   with `-t 25 --snap` gives 24 fps and not 25, and `seq 0 118` with `-t 120 --snap` gives 120000/1001 and
   not 120. The right rate is under `also fits`, but the new times don't follow it, and `-s times` doesn't
   show it. Should the user be able to name the rate?
4. **A drop straight after a stretch's first frame gives a wrong rate.** `0 67 100 167 200 267` is 30 fps
   with every third frame lost, and comes out as three stretches at 15 fps, with no drops.
5. **New times can step back, or begin below zero,** which a muxer may refuse. `0 33 67 100 133 133 166 200`
   gives 12000 and then 11970, and README.md's first example begins at -23.
6. **The next recording can make a slower rate look like drops.** `0 40 80 120 160 200 280 360 440 520`
   is 25 fps and then 12.5. With `0 40 80` after it, it's all 25 fps with four drops, because the old
   pace is looked for beyond the timestamp that goes backward.
7. **With `--halves either`, a timestamp that's a tick late passes for a half.** `0 40 81 120 160` is one
   steady stretch. The only sign is that four of its five frames are halves rounded down.

NOTES.md's open question stands too: ten seconds at 24.1 fps stay at 241/10 with `--snap`, though the
ticket asks for 24. Keeping that seems right, since SPEC.md has every reported rate give back its
timestamps.

## 2027-01-07, a second review, at 5c9d71a
**No bug found,** though the first case below goes against a sentence in README.md.

### What was tried
- Clips built from a known answer: a gap of 1 to 30 frames at each standard rate, every standard rate
  on every timeline, changes of rate, 3:2 pulldown, pauses, coarse ticks, and jitter of up to 0.4 of a frame.
- Every timecode of a day and its wrap, at all 13 rates and both drop-frame ones, against labels that
  were counted out separately. Those around the first minute and midnight were tried as `--start` too.
- A file cut short, or replaced, emptied or removed while it's read. A named pipe, a terminal, input
  that comes a byte at a time, non-blocking input and output, signals, and a limit on the output's size.
  More spellings of numbers and options.
- The build from before `--snap` against this one, on ten million steady frames and two million
  jittery ones, with six sets of options. The output and memory were the same, and times within 6%.

### For the owner to decide
These are new. Each follows the rules in NOTES.md, but could hurt a user. The worst is first.

1. **Jitter can pass for a drop, and then an edit list throws away a good frame.** README.md says that
   "jitter doesn't become stutter", but it can. `0 11 19 25 36 43 51 60 68` is 120 fps with nothing
   lost and at most a millisecond of jitter. The report has frames 3 to 5 at 167 fps, with a likely drop.
   So `--timeline 120` holds frame 4 and skips frame 5, where plain rounding would play all nine. Of 100
   one-minute clips with that much jitter, 36 lost from 12 to 53 frames, and rounding lost none. At
   60 fps it took 3 ms of jitter, and at 25 fps 7 ms. This isn't listed as a bug because the timeline's
   ticket asks for just this placing, and test/model.py gives the same lists. Should a drop need more
   than two frames before it to move a frame? If not, README.md should give this as a limit.
2. **Where a tick is longer than a frame, a perfect clip can lose its opening frames.** Rule 10 leaves
   this out, and README.md's Limits don't mention it. `0 0 1 1 2 2 3 3` with `-t 25 --timeline 50` skips
   frame 1. With times in whole seconds, 25 each of 0, 1, 2 and 3, `-t 1 --timeline 25` skips the first 12.
   Should the first place stand for the first frame's exact time, and not its timestamp?
3. **A pause can pass for drops, and pull both recordings off their rate.**
   `{ seq 0 40 3960; seq 6001 40 9961; }` is two recordings at exactly 25 fps. It comes out as one stretch
   at 4999/200 with 50 frames dropped, even with `--snap`, and 25 isn't under `also fits`. Of the 40
   starts from 6000 to 6039, two did that. Should a gap end the stretch if it rules out a standard rate?
4. **A file that's cut off inside its last number is taken as whole.** `0 40 80 120 16`, cut from 160,
   exits with 0, and with `-s times` ends in 10800 and 1440. Only the report shows the lone frame. A
   count of backward timestamps, as in the first review's second case, would help here too.
