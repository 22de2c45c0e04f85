#!/bin/sh
# Runs the built program on a day of film, with a frame dropped every 100,000, then on a day whose
# halves went either way, and then on a clip that keeps no clock at all.
set -eu

# Prints the film's times at a number of ticks a second.
film() {
  awk -v ticks="$1" 'BEGIN {
    for (n = 0; n < 2000000; n++)
      if (n % 100000 != 50000) printf "%.0f\n", int((2 * n * 1001 * ticks + 24000) / 48000)
  }'
}

film 1000 > film
"$PROGRAM" film --show stretches > report
grep -qx 'stretch 1: frames 1 to 1999980, ticks 0 to 83416625' report
grep -qx '  rate: 24000/1001 fps (23.976024)' report
grep -qx '  offset: 0 ticks' report
[ "$(grep -c 'likely dropped: 1 before' report)" = 20 ]

film 90000 > expected
"$PROGRAM" --show times < film > actual
cmp expected actual

awk 'BEGIN { for (n = 0; n < 2000000; n++) printf "%.0f\n", n / (24000 / 1001) * 1000 }' > floats
"$PROGRAM" floats --halves either > report
grep -qx 'stretch 1: frames 1 to 2000000, ticks 0 to 83416625' report
grep -qx '  rate: 24000/1001 fps (23.976024)' report
grep -qx '  offset: 0 ticks' report
awk '$1 != int((NR - 1) * 1001 / 24 + 0.5) { print NR }' floats > expected
grep "^  halves rounded down: $(wc -l < expected) (frames " report | cut -d '(' -f 2 | grep -o '[0-9]*' > actual
cmp expected actual

awk 'BEGIN { srand(1); for (n = 0; n < 500000; n++) printf "%.0f\n", n * 40000 + int(rand() * 50000) }' > shaky
"$PROGRAM" shaky --ticks 1000000 --new-ticks 1000000 --show times > actual
cmp shaky actual
