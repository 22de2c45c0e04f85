#!/bin/sh
# A report or an edit list that can't be written is an error, unless its reader has just had enough.
set -u

# Takes a pattern for the first line of a million frames' output, and then the program's options.
check_lost_output() {
  first_line=$1
  shift

  # Once while the output is being made, and once at its end.
  for count in 100000 3; do
    seq "$count" > clip
    "$PROGRAM" clip "$@" > /dev/full 2> message
    [ $? = 3 ] && grep -q '^framerate: the report is incomplete: ' message || exit 1
  done

  seq 1000000 > clip
  { "$PROGRAM" clip "$@" 2> message; echo $? > code; } | head -1 > first
  [ "$(cat code)" = 141 ] && [ ! -s message ] && grep -q "$first_line" first || exit 1
}

check_lost_output '^stretch 1: frames 1 to 1000000,'

# At this rate, an edit list has two lines for each frame.
check_lost_output '^00:00:00:00 play 1$' --ticks 10 --timeline 25

# Lost help has a code of its own, as README.md's Limits say.
"$PROGRAM" --help > /dev/full 2> message
[ $? = 101 ]
