#!/bin/sh
# Runs the built program, $PROGRAM, through a ten-minute game of 1200 throws.
set -e

expect() {
  [ "$2" = "$3" ] || { echo "$1: expected '$3', but got '$2'"; exit 1; }
}

# The duck goes 1 mm each millisecond. Of every four throws, two are aimed at it, one goes wide,
# and one is too soft to locate.
awk 'BEGIN {
  print "wall 2400 1200"
  print "sensors 50,50 2350,50 50,1150 2350,1150"
  print "target duck worth 10 radius 15 lap 4000 path 200,900 2200,900"
  for (n = 0; n < 1200; n++) {
    time = n * 499
    along = time % 4000
    x = 200 + (along < 2000 ? along : 4000 - along)
    if (n % 4 < 2) print "throw", time, "at", x ",900", "force", 30 + n % 71
    if (n % 4 == 2) print "throw", time, "at", x ",870", "force", 50
    if (n % 4 == 3) print "throw", time, "at 100,100 force 3"
  }
}' > game.wall

"$PROGRAM" play game.wall > scores
expect totals "$(tail -n 1 scores)" \
  "Score 6000. Thrown 1200, located 900, free throws 300, balls left 300."
expect "calls within a frame" "$(awk '$1 ~ /^[0-9]/ && $5 <= 20 { n++ } END { print n }' scores)" 1200

# Each of a second's 50 frames is a 13-byte header and 80 by 40 lights.
"$PROGRAM" lights game.wall --from 1000 --to 2000 > film.ppm
expect header "$(head -n 3 film.ppm | tr '\n' ' ')" "P6 80 40 255 "
expect film "$(($(wc -c < film.ppm)))" "$((50 * (13 + 80 * 40 * 3)))"

"$PROGRAM" map game.wall > map
expect map "$(tail -n 1 map)" \
  "Located 6400 of 6400 throws of force 30. Mean error 1.9 mm, worst 12.7 mm."

"$PROGRAM" samples game.wall --from 86399999 --to 86400000 > samples
expect "the day's last sample" "$(tail -n 1 samples | cut -d , -f 1)" 86399999996

# Each command stops quietly if its reader has gone. `yes` returns once the pipe is closed.
for command in play watch lights map samples; do
  { yes 2> /dev/null || "$PROGRAM" "$command" game.wall 2> said || echo "$?" >> said; } | true
  expect "$command into a closed pipe" "$(cat said)" 141
done
