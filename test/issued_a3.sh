#!/bin/sh
# Pins the bits of the A3 example, whose fine linework is also the load that the program is tuned on.
# The sums are those of the first release, which drew a point and a stroke at a time.
set -eu
. "$(dirname "$0")/common.sh"

# The emblem is 2,000 pixels square: a sharp black ring around soft gray waves, on white.
python3 - > emblem.pgm <<'END'
import math, sys

def gray(x, y):
    distance = math.isqrt(x * x + y * y)
    if distance > 850:
        return 255 if distance > 950 else 0
    return abs((distance + abs(x) // 2 + y // 3) % 510 - 255)

side = range(-1000, 1000)
sys.stdout.buffer.write(b"P5 2000 2000 255\n" + bytes(gray(x, y) for y in side for x in side))
END

check() {
  [ "$("$PROGRAM" "$1" -d "$examples/a3.json" -e emblem.pgm | sha256sum)" = "$2  -" ]
}

check LIC-2027-0042 341a4ef8e9cfbad29226b6422e90f473817e64cfe9b48181170907a2d0d2e278
check LIC-2027-0043 da5f10b4ee23b6bfda9cdb79684237c2b05a163781a4aaf17ca5e8660f59ab71
check LIC-2027-0044 f663b73614ff13e6ea29ce4ec3428592c0d68464e8b05e7c02a851b628e604b7
