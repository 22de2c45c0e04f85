#!/bin/sh
# Runs the built program on a day of film, with a frame dropped every 100,000, then on a day whose
# halves went either way, and then on a clip that keeps no clock at all. It also lays the film on
# timelines, and snaps it when it's cut into short shots.
set -eu

# Prints the film's times at a number of ticks a second.
film() {
  awk -v ticks="$1" 'BEGIN {
    for (n = 0; n < 2000000; n++)
      if (n % 100000 != 50000) printf "%.0f\n", int((2 * n * 1001 * ticks + 24000) / 48000)
  }'
}

film 1000 > film
"$PROGRAM" film --show stretches > report
grep -qx 'stretch 1: frames 1 to 1999980, ticks 0 to 83416625' report
grep -qx '  rate: 24000/1001 fps (23.976024)' report
grep -qx '  offset: 0 ticks' report
[ "$(grep -c 'likely dropped: 1 before' report)" = 20 ]

film 90000 > expected
"$PROGRAM" --show times < film > actual
cmp expected actual

"$PROGRAM" film --timeline 23.976 > list
[ "$(grep -c ' hold .* for 1$' list)" = 20 ]
[ "$(tail -2 list)" = '22:34:10:01 play 1949982 to 1999980
timeline at 24000/1001 fps: length 2000000, held 20, skipped 0' ]

# Each line begins where the one before it ended, and no frame is out of sync.
"$PROGRAM" film --timeline 25 > list
awk '
  NR == FNR { ms[NR] = $1; next }
  $1 == "timeline" { exit !($6 + 0 == place && $8 + 0 == place - frame && frame == 1999980) }
  { split($1, t, ":"); if (((t[1] * 60 + t[2]) * 60 + t[3]) * 25 + t[4] != place) exit 1 }
  $2 == "hold" { if ($3 != frame) exit 1; place += $5 }
  $2 == "play" {
    if ($3 != frame + 1) exit 1
    while (frame < $NF) if ((40 * place++ - ms[++frame]) ^ 2 > 28.5 ^ 2) exit 1
  }' film list

# Each two-second shot starts again at 0.
awk 'BEGIN { for (n = 0; n < 2000016; n++) print int(n % 48 * 1001 / 24 + 0.5) }' > shots
awk 'BEGIN { for (n = 0; n < 2000016; n++) print n % 48 * 1001 }' > expected
"$PROGRAM" shots --snap --show times --new-ticks 24000 > actual
cmp expected actual

awk 'BEGIN { for (n = 0; n < 2000000; n++) printf "%.0f\n", n / (24000 / 1001) * 1000 }' > floats
"$PROGRAM" floats --halves either > report
grep -qx 'stretch 1: frames 1 to 2000000, ticks 0 to 83416625' report
grep -qx '  rate: 24000/1001 fps (23.976024)' report
grep -qx '  offset: 0 ticks' report
awk '$1 != int((NR - 1) * 1001 / 24 + 0.5) { print NR }' floats > expected
grep "^  halves rounded down: $(wc -l < expected) (frames " report | cut -d '(' -f 2 | grep -o '[0-9]*' > actual
cmp expected actual
[ "$("$PROGRAM" floats --halves either --timeline 23.976)" = '00:00:00:00 play 1 to 2000000
timeline at 24000/1001 fps: length 2000000, held 0, skipped 0' ]

awk 'BEGIN { srand(1); for (n = 0; n < 500000; n++) printf "%.0f\n", n * 40000 + int(rand() * 50000) }' > shaky
"$PROGRAM" shaky --ticks 1000000 --new-ticks 1000000 --show times > actual
cmp shaky actual
