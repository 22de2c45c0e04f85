#!/bin/sh
# Runs the built program on the longest clip that it takes, at the highest tick rate, with each
# setting of --halves, and on one that's a frame longer. It needs a few minutes and 12 GB, so the gate
# leaves it out. Run it with
#
#     PROGRAM=tmp/framerate slow/largest_clip.sh
set -eu

report=$(seq 500000000 | "$PROGRAM" --ticks 4294967295 --show stretches)
[ "$report" = 'stretch 1: frames 1 to 500000000, ticks 1 to 500000000
  rate: 4294967287 fps
  offset: 1 - 1852516349/4294967287 ticks
  possible rates: 4294967286.410065 to 4294967303.589935 fps' ] || { echo "$report"; exit 1; }

# The third time is a tick late, so all the others are halves that went down.
report=$({ printf '%s\n' 0 2 5; seq 6 2 999999998; } |
  "$PROGRAM" --ticks 4294967295 --show stretches --halves either)
[ "$report" = 'stretch 1: frames 1 to 500000000, ticks 0 to 999999998
  rate: 4294967295/2 fps (2147483647.500000)
  offset: 0 + 1/2 ticks
  possible rates: 2147483647.500000 to 2147483647.500000 fps
  halves rounded down: 499999999' ] || { echo "$report"; exit 1; }

code=0
message=$(seq 500000001 | "$PROGRAM" 2>&1) || code=$?
[ "$code" = 1 ]
[ "$message" = 'framerate: line 500000001: there are more than 500,000,000 frames' ]
