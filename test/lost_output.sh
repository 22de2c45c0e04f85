#!/bin/sh
# A report that can't be written is an error, unless its reader has just had enough.
set -u

# Once while the report is being made, and once at its end.
for count in 100000 3; do
  seq "$count" > clip
  "$PROGRAM" clip > /dev/full 2> message
  [ $? = 3 ] && grep -q '^framerate: the report is incomplete: ' message || exit 1
done

seq 1000000 > clip
{ "$PROGRAM" clip 2> message; echo $? > code; } | head -1 > first
[ "$(cat code)" = 141 ] && [ ! -s message ] && grep -q '^stretch 1: frames 1 to 1000000,' first || exit 1

# The same goes for an edit list. At this rate, it has two lines for each frame.
for count in 100000 3; do
  seq "$count" > clip
  "$PROGRAM" clip --ticks 10 --timeline 25 > /dev/full 2> message
  [ $? = 3 ] && grep -q '^framerate: the report is incomplete: ' message || exit 1
done

seq 1000000 > clip
{ "$PROGRAM" clip --ticks 10 --timeline 25 2> message; echo $? > code; } | head -1 > first
[ "$(cat code)" = 141 ] && [ ! -s message ] && grep -qx '00:00:00:00 play 1' first
