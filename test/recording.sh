#!/bin/sh
# Runs the built program, $PROGRAM, on long recordings and on live ones, through real pipes.
set -e

expect() {
  [ "$2" = "$3" ] || { echo "$1: expected '$3', but got '$2'"; exit 1; }
}

# Half a minute of throws and knocks, some of them close together.
awk 'BEGIN {
  print "wall 2400 1200"
  print "sensors 50,50 2350,50 50,1150 2350,1150"
  print "target duck worth 10 radius 400 lap 4000 path 200,900 2200,300"
  for (n = 0; n < 300; n++) {
    time += n % 7 == 0 ? n % 11 : 115
    print "throw", time, "at", n * 337 % 2400 "," n * 211 % 1200, "force", 1 + n * 13 % 100
    if (n % 20 == 0) print "knock", time + 40, "on", 1 + n % 3, "force 50"
  }
}' > game.wall

for command in play lights; do
  expect "$command from the game's own samples" \
    "$("$PROGRAM" samples game.wall | "$PROGRAM" "$command" game.wall --recording - | cksum)" \
    "$("$PROGRAM" "$command" game.wall | cksum)"
done

# Losing one row at the start, and a second's between two throws, changes no call and no frame.
sed -n 1,3p game.wall > gappy.wall
printf 'throw %s at 900,700 force 50\n' 100 1200 >> gappy.wall
"$PROGRAM" samples gappy.wall |
  awk -F, 'NR == 1 || $1 != 400 && ($1 < 160000 || $1 >= 1160000)' > gappy.csv
expect "play through gaps" \
  "$("$PROGRAM" play gappy.wall --recording gappy.csv)" \
  "$("$PROGRAM" play gappy.wall; echo 'Gaps 2, rows lost 250001.')"
expect "lights through gaps" \
  "$("$PROGRAM" lights gappy.wall --recording - < gappy.csv | cksum)" \
  "$("$PROGRAM" lights gappy.wall | cksum)"

# A gap takes no longer than a few rows, so two days of the longest ones are quickly heard.
expect "the longest gaps" "$(awk 'BEGIN {
  print "microseconds,sensor1,sensor2,sensor3,sensor4"
  for (n = 0; n <= 172800; n++) printf "%.0f,300,0,-5,9000\n", n * 1000004
}' | "$PROGRAM" play gappy.wall --recording - | sed 1,2d)" \
  "Score 0. Thrown 2, located 0, free throws 0, balls left 2.
Gaps 172800, rows lost 43200000000."

# The samples stop a millisecond after the second call, or the frame at 120 ms. The pipe stays open
# until all that's due by then has been written, or for 30 seconds.
mkfifo pipe
for command in play lights watch; do
  if [ "$command" = play ]; then
    "$PROGRAM" samples game.wall --to 47 > start.csv
    "$PROGRAM" play game.wall | sed -n 1,3p > due
  else
    "$PROGRAM" samples game.wall --to 121 > start.csv
    "$PROGRAM" "$command" game.wall --to 121 > due
  fi
  : > written
  "$PROGRAM" "$command" game.wall --recording pipe > written &
  exec 3> pipe
  cat start.csv >&3
  tries=0
  until cmp -s written due || [ "$tries" = 300 ]; do sleep 0.1; tries=$((tries + 1)); done
  got=$(cksum < written)
  exec 3>&-
  wait "$!"
  expect "$command from an open pipe" "$got" "$(cksum < due)"
done

# Each command stops quietly if its reader has gone. `yes` returns once the pipe is closed.
for command in play watch lights; do
  { yes 2> /dev/null || "$PROGRAM" "$command" game.wall --recording start.csv 2> said ||
    echo "$?" >> said; } | true
  expect "$command into a closed pipe" "$(cat said)" 141
done
