#!/bin/sh
# Runs the built program, $PROGRAM, through a busy hour at the cabinet, and compares all that it
# writes with checksums, which change only when a rule does. With --scene, it just prints the scene.
set -e

# 8000 throws, of which one in ten is within 6 ms of the one before, and 70 knocks. The numbers come
# from a generator of our own, since each awk has a different one.
scene() {
  cat <<END
wall 2400 1200
sensors 50,50 2350,50 50,1150 2350,1150
target moon  worth 10  radius 230 at 1900,520
target fish  worth 25  radius 180 lap 9137 path 1200,200 1500,1000 600,800
target duck  worth 50  radius 150 lap 6000 path 250,960 2150,960
target kite  worth 100 radius 120 lap 4000 path 300,520 700,340 1100,520 700,700
target bat   worth 150 radius 100 lap 5300 path 200,200 2200,1000 2200,200 200,1000
target comet worth 250 radius 80  lap 1600 path 200,330 2200,330
END
  awk '
    function below(n) { state = state * 48271 % 2147483647; return state % n }
    BEGIN {
      state = 7
      for (n = 0; n < 8000; n++) {
        time += below(10) == 0 ? below(6000) : 100000 + below(800000)
        x = below(2401); y = below(1201)
        printf "throw %.3f at %d,%d force %d\n", time / 1000, x, y, 5 + below(96)
      }
      for (n = 0; n < 70; n++) {
        moment = below(3600000); sensor = 1 + below(4)
        printf "knock %d on %d force %d\n", moment, sensor, 5 + below(96)
      }
    }'
}

if [ "$1" = --scene ]; then scene; exit; fi

expect() {
  checksum=$1
  shift
  got=$("$PROGRAM" "$@" | cksum)
  [ "$got" = "$checksum" ] || { echo "$*: expected '$checksum', but got '$got'"; exit 1; }
}

scene > hour.wall
expect "3294102035 598693" play hour.wall
expect "970124030 1727850233" lights hour.wall
expect "1498221577 942" map hour.wall --throws 500
