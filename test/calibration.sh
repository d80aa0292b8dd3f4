#!/bin/sh
# Calibrates 1000 simulated walls with the built program, $PROGRAM. The figures are those in
# README.md, so change both together.
set -e

# Each line is a speed, an echo, and the place and force of a tap toward each corner. The generator
# is that of busy_hour.sh.
awk '
  function between(low, high) {
    state = state * 48271 % 2147483647
    return low + state % (high - low + 1)
  }
  BEGIN {
    state = 7
    for (trial = 0; trial < 1000; trial++) {
      speed = trial % 4 == 0 ? 3000 : trial % 4 == 1 ? 500 : between(500, 3000)
      printf "%d %d", speed, between(0, 100)
      for (corner = 0; corner < 4; corner++) {
        x = between(50, 700); y = between(50, 400); force = trial % 3 ? between(30, 100) : 30
        printf " %d,%d %d", corner % 2 ? 2400 - x : x, corner < 2 ? y : 1200 - y, force
      }
      print ""
    }
  }' > trials

seed=0
while read -r speed echo taps; do
  seed=$((seed + 1))
  printf 'wall 2400 1200\nsensors 50,50 2350,50 50,1150 2350,1150\n' > taps.wall
  printf 'seed %s\nspeed %s\necho %s\n' "$seed" "$speed" "$echo" >> taps.wall
  set -- $taps
  for time in 6 76.3 146.6 216.9; do
    echo "throw $time at $1 force $2" >> taps.wall
    shift 2
  done
  echo "$speed $echo" $("$PROGRAM" samples taps.wall --to 250 |
    "$PROGRAM" calibrate taps.wall --recording -)
done < trials > measured

got=$(awk '
  function abs(number) { return number < 0 ? -number : number }
  NF < 8 { refused++; next }
  abs($4 / $1 - 1) > speed { speed = abs($4 / $1 - 1) }
  abs($6 - $2) > echo { echo = abs($6 - $2) }
  END { printf "%d refused, speed within %.2f%%, echo within %d", refused, 100 * speed, echo }
' measured)
expected="0 refused, speed within 0.27%, echo within 6"
[ "$got" = "$expected" ] || { echo "expected '$expected', but got '$got'"; exit 1; }
