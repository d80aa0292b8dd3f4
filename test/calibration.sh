#!/bin/sh
# Calibrates 1000 simulated walls with the built program, $PROGRAM, and 90 of them again with its
# sensors at other levels. The figures are in docs/MEASUREMENTS.md, so change both together.
set -e

# Each line is a speed, an echo, and the place and force of a tap toward each corner. The generator
# is that of busy_hour.sh.
awk '
  function between(low, high) {
    state = state * 48271 % 2147483647
    return low + state % (high - low + 1)
  }
  BEGIN {
    state = 7
    for (trial = 0; trial < 1000; trial++) {
      speed = trial % 4 == 0 ? 3000 : trial % 4 == 1 ? 500 : between(500, 3000)
      printf "%d %d", speed, between(0, 100)
      for (corner = 0; corner < 4; corner++) {
        x = between(50, 700); y = between(50, 400); force = trial % 3 ? between(30, 100) : 30
        printf " %d,%d %d", corner % 2 ? 2400 - x : x, corner < 2 ? y : 1200 - y, force
      }
      print ""
    }
  }' > trials

# Adds a level to each sensor, of up to 30, 300 or 3000 either way. The converter still clips.
add_levels() {
  awk -F, -v seed="$seed" '
    BEGIN {
      span = 30 * 10 ^ (seed % 3)
      for (k = 2; k <= 5; k++) level[k] = (seed + k) * k * 7919 % (2 * span + 1) - span
    }
    function shifted(k) {
      sum = $k + level[k]
      return sum > 32767 ? 32767 : sum < -32768 ? -32768 : sum
    }
    NR == 1 { print; next }
    { printf "%d,%d,%d,%d,%d\n", $1, shifted(2), shifted(3), shifted(4), shifted(5) }'
}

# Prints the true settings, and those that are measured from the samples after a filter.
measure() {
  echo "$speed $echo" $("$PROGRAM" samples taps.wall --to 250 | "$1" |
    "$PROGRAM" calibrate taps.wall --recording -)
}

seed=0
: > at_zero
: > at_levels
while read -r speed echo taps; do
  seed=$((seed + 1))
  printf 'wall 2400 1200\nsensors 50,50 2350,50 50,1150 2350,1150\n' > taps.wall
  printf 'seed %s\nspeed %s\necho %s\n' "$seed" "$speed" "$echo" >> taps.wall
  set -- $taps
  for time in 6 76.3 146.6 216.9; do
    echo "throw $time at $1 force $2" >> taps.wall
    shift 2
  done
  measure cat >> at_zero
  if [ $((seed % 11)) = 0 ]; then measure add_levels >> at_levels; fi
done < trials

expect() {
  got=$(awk '
    function abs(number) { return number < 0 ? -number : number }
    NF < 8 { refused++; next }
    abs($4 / $1 - 1) > speed { speed = abs($4 / $1 - 1) }
    abs($6 - $2) > echo { echo = abs($6 - $2) }
    END { printf "%d refused, speed within %.2f%%, echo within %d", refused, 100 * speed, echo }
  ' "$1")
  [ "$got" = "$2" ] || { echo "$1: expected '$2', but got '$got'"; exit 1; }
}

expect at_zero "0 refused, speed within 0.27%, echo within 3"
expect at_levels "0 refused, speed within 0.20%, echo within 1"
