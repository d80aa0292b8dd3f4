#!/bin/sh
# Measures rule 4 on 1,020,000 throws at the built program, $PROGRAM, and rule 7 on 420,000 jolts.
# The figures are those in docs/MEASUREMENTS.md, so change both together.
set -e

# Takes the width, the height, how far in the sensors are, and any other line of the scene.
wall() { width=$1 height=$2 inset=$3 setting=$4; }

# Prints a scene of 20,000 trials, 100 ms apart, with forces from $1 to $2. If there's a range of
# gaps, from $3 to $4 microseconds, each has two balls. The generator is that of busy_hour.sh.
scene() {
  right=$((width - inset)) bottom=$((height - inset))
  echo "wall $width $height"
  echo "sensors $inset,$inset $right,$inset $inset,$bottom $right,$bottom"
  echo "$setting"
  awk -v width="$width" -v height="$height" -v soft="$1" -v hard="$2" -v short="$3" -v long="$4" '
    function between(low, high) {
      state = state * 48271 % 2147483647
      return low + state % (high - low + 1)
    }
    function throw_at(time) {
      x = between(0, width); y = between(0, height)
      printf "throw %.3f at %d,%d force %d\n", time / 1000, x, y, between(soft, hard)
    }
    BEGIN {
      state = 7
      for (trial = 0; trial < 20000; trial++) {
        start = trial * 100000 + between(10000, 11000)
        throw_at(start)
        if (long) throw_at(start + between(short, long))
      }
    }'
}

# Plays such a scene, and sets the variables that are read at the end. `extra_calls` and
# `extra_hits` count the trials that had more of those than balls.
measure() {
  scene "$@" > trials.wall
  "$PROGRAM" play trials.wall > calls
  awk '
    $1 == "throw" { trial = int($2 / 100); thrown[trial, ++balls[trial]] = $4 }
    $1 ~ /^[0-9]/ {
      trial = int($1 / 100)
      if (calls[trial]++ == balls[trial]) extra_calls++
      if (split($2, hit, ",") < 2) next
      if (hits[trial]++ == balls[trial]) extra_hits++
      for (n = 1; n <= balls[trial]; n++) {
        split(thrown[trial, n], ball, ",")
        distance = sqrt((hit[1] - ball[1]) ^ 2 + (hit[2] - ball[2]) ^ 2)
        if (distance <= 60 && !found[trial, n]++) located++
        if (n == 1 || distance < error) error = distance
      }
      if (error > 60) misplaced++
      if (error > worst) worst = error
    }
    END { printf "%d %d %.0f %d %d\n", located, misplaced, worst, extra_calls, extra_hits }
  ' trials.wall calls > tally
  read -r located misplaced worst extra_calls extra_hits < tally
}

status=0
expect() {
  [ "$1" = "$2" ] && return
  echo "$width $height $inset $setting: expected '$2', but got '$1'"
  status=1
}

lone_balls() {
  row="" two_calls=0 two_hits=0
  for forces in "1 9" "10 29" "30 100"; do
    measure $forces
    row="$row| $located, $misplaced, $worst mm "
    two_calls=$((two_calls + extra_calls)) two_hits=$((two_hits + extra_hits))
  done
  expect "$row| $two_calls, $two_hits |" "$1"
}

pairs() {
  row=""
  for gaps in "0 2000" "2000 6000" "6000 20000"; do
    measure 30 100 $gaps
    row="$row| $located, $misplaced "
  done
  expect "$row|" "$1"
}

# Each throw becomes a knock on every sensor, at the time that its wave would have come.
jolts() {
  row=""
  for forces in "10 29" "30 59" "60 100"; do
    scene $forces | awk -F '[ ,]' -v speed=1000 '
      $1 == "sensors" { for (n = 1; n <= 4; n++) { x[n] = $(2 * n); y[n] = $(2 * n + 1) } }
      $1 == "speed" { speed = $2 }
      $1 != "throw" { print; next }
      {
        for (n = 1; n <= 4; n++) {
          time = $2 + sqrt(($4 - x[n]) ^ 2 + ($5 - y[n]) ^ 2) / speed
          printf "knock %.3f on %d force %d\n", time, n, $7
        }
      }' > trials.wall
    "$PROGRAM" play trials.wall > calls
    row="$row| $(sed -n 's/.*located \([0-9]*\),.*/\1/p' calls) "
  done
  expect "$row|" "$1"
}

wall 2400 1200 50
lone_balls "| 4395, 0, 23 mm | 19958, 0, 17 mm | 20000, 0, 15 mm | 0, 0 |"
pairs "| 22708, 14 | 35081, 10 | 39978, 0 |"
jolts "| 3396 | 0 | 0 |"

wall 2400 1200 50 "echo 80"
lone_balls "| 4535, 0, 23 mm | 19960, 0, 17 mm | 20000, 0, 15 mm | 0, 0 |"
pairs "| 19289, 29 | 21899, 5 | 35109, 5 |"
jolts "| 1085 | 0 | 0 |"

wall 2400 1200 50 "speed 3000"
lone_balls "| 7003, 6, 75 mm | 19998, 2, 73 mm | 20000, 0, 46 mm | 0, 0 |"
jolts "| 13307 | 1414 | 224 |"

wall 2400 1200 300
lone_balls "| 5955, 1, 60 mm | 19997, 0, 53 mm | 20000, 0, 32 mm | 1, 0 |"
pairs "| 14287, 92 | 33288, 26 | 39990, 1 |"
jolts "| 467 | 0 | 0 |"

wall 2400 1200 300 "echo 10"
lone_balls "| 5805, 2, 79 mm | 19996, 0, 53 mm | 20000, 0, 32 mm | 0, 0 |"

wall 2400 1200 300 "echo 10
noise 4"
lone_balls "| 17645, 0, 45 mm | 20000, 0, 29 mm | 20000, 0, 31 mm | 0, 0 |"

wall 600 600 20 "echo 100"
lone_balls "| 14085, 0, 42 mm | 20000, 0, 14 mm | 20000, 0, 9 mm | 7, 0 |"
jolts "| 11328 | 159 | 0 |"

wall 4000 500 50
lone_balls "| 3429, 4, 74 mm | 19902, 5, 77 mm | 19999, 1, 62 mm | 0, 0 |"
pairs "| 17878, 278 | 22489, 54 | 39274, 10 |"
jolts "| 15600 | 5431 | 0 |"

wall 4800 3600 50 "echo 100"
lone_balls "| 13, 1, 61 mm | 14153, 0, 23 mm | 20000, 0, 16 mm | 0, 0 |"
jolts "| 8551 | 140 | 0 |"

exit $status
