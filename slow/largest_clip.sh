#!/bin/sh
# Runs the built program on the longest clip that it takes, at the highest tick rate, with each
# setting of --halves, then with --snap, then on timelines, and then on a clip that's a frame longer. It
# needs about six minutes and 12 GB, so the gate leaves it out. Run it with
#
#     PROGRAM=tmp/framerate slow/largest_clip.sh
set -eu

report=$(seq 500000000 | "$PROGRAM" --ticks 4294967295 --show stretches)
[ "$report" = 'stretch 1: frames 1 to 500000000, ticks 1 to 500000000
  rate: 4294967287 fps
  offset: 1 - 1852516349/4294967287 ticks
  possible rates: 4294967286.410065 to 4294967303.589935 fps' ] || { echo "$report"; exit 1; }

# The third time is a tick late, so all the others are halves that went down.
report=$({ printf '%s\n' 0 2 5; seq 6 2 999999998; } |
  "$PROGRAM" --ticks 4294967295 --show stretches --halves either)
[ "$report" = 'stretch 1: frames 1 to 500000000, ticks 0 to 999999998
  rate: 4294967295/2 fps (2147483647.500000)
  offset: 0 + 1/2 ticks
  possible rates: 2147483647.500000 to 2147483647.500000 fps
  halves rounded down: 499999999' ] || { echo "$report"; exit 1; }

# Both of these are near 100 fps, which only fits the second.
for rate in 99 100; do
  report=$(seq 500000000 | "$PROGRAM" --ticks $rate --show stretches --snap)
  [ "$report" = "stretch 1: frames 1 to 500000000, ticks 1 to 500000000
  rate: $rate fps
  offset: 1 ticks
  possible rates: $((rate - 1)).999999 to $rate.000001 fps" ] || { echo "$report"; exit 1; }
done

list=$(seq 500000000 | "$PROGRAM" --ticks 25 --timeline 25)
[ "$list" = '00:00:00:00 play 1 to 500000000
timeline at 25 fps: length 500000000, held 0, skipped 0' ] || { echo "$list"; exit 1; }

# The longest timeline there can be: the times swing from one limit to the other, in whole seconds.
totals=$(yes -- '-4000000000000000000
4000000000000000000' | head -n 500000000 | "$PROGRAM" --ticks 1 --timeline 120 | tail -n 1)
[ "$totals" = 'timeline at 120 fps: length 240000000000000000000250000000, held 239999999999999999999750000000, skipped 0, backward 249999999' ] ||
  { echo "$totals"; exit 1; }

code=0
message=$(seq 500000001 | "$PROGRAM" 2>&1) || code=$?
[ "$code" = 1 ]
[ "$message" = 'framerate: line 500000001: there are more than 500,000,000 frames' ]
