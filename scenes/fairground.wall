# A whole sheet of plywood, with a sensor near each corner.
wall 2400 1200
sensors 50,50 2350,50 50,1150 2350,1150
balls 9

target moon  worth 10  radius 230 at 1900,520
target duck  worth 50  radius 150 lap 6000 path 250,960 2150,960
target kite  worth 100 radius 120 lap 4000 path 300,520 700,340 1100,520 700,700
target comet worth 250 radius 80  lap 1600 path 200,330 2200,330

throw 600  at 1850,600 force 60   # The moon doesn't move.
throw 1500 at 1210,950 force 45   # The duck is halfway across.
throw 2300 at 1300,700 force 80   # Nothing is here.
knock 3000 on 2 force 70          # Someone kicks the cabinet.
throw 3900 at 330,540  force 35   # The kite.
throw 4700 at 150,1000 force 3    # Too soft for the far sensors to hear.
throw 5500 at 1950,330 force 100  # The comet, in front of the moon.
throw 6500 at 570,960  force 70   # Two players at once: the duck,
throw 6500 at 2000,700 force 70   # and the moon.
throw 7400 at 1400,330 force 90   # Too early for the comet.
throw 8400 at 1200,330 force 90   # Just right.
