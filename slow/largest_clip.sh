#!/bin/sh
# Runs the built program on the longest clip that it takes, at the highest tick rate, and on one
# that's a frame longer. It needs a few minutes and 12 GB, so the gate leaves it out. Run it with
#
#     PROGRAM=tmp/framerate slow/largest_clip.sh
set -eu

report=$(seq 500000000 | "$PROGRAM" --ticks 4294967295 --show stretches)
[ "$report" = 'stretch 1: frames 1 to 500000000, ticks 1 to 500000000
  rate: 4294967287 fps
  offset: 1 - 1852516349/4294967287 ticks
  possible rates: 4294967286.410065 to 4294967303.589935 fps' ] || { echo "$report"; exit 1; }

code=0
message=$(seq 500000001 | "$PROGRAM" 2>&1) || code=$?
[ "$code" = 1 ]
[ "$message" = 'framerate: line 500000001: there are more than 500,000,000 frames' ]
