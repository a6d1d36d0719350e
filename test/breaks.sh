#!/bin/sh
# Counts the separate patches of ink in rosettes whose crossings all have room for their gap. Each
# stretch between two breaks should be a patch of its own, and so should each outline.
set -eu

# Pixels that meet at a corner are in the same patch.
cat > patches.py <<'END'
import re, sys

sys.stdin.buffer.readline()
width, height = map(int, sys.stdin.buffer.readline().split())
row_bytes, parents, above = (width + 7) // 8, [], []

def root(run):
    while parents[run] != run:
        parents[run] = parents[parents[run]]
        run = parents[run]
    return run

for _ in range(height):
    bits = format(int.from_bytes(sys.stdin.buffer.read(row_bytes), "big"), f"0{8 * row_bytes}b")
    row = [(*ink.span(), len(parents) + i) for i, ink in enumerate(re.finditer("1+", bits))]
    parents += [run for _, _, run in row]
    first = 0
    for start, end, run in row:
        while first < len(above) and above[first][1] < start:
            first += 1
        for other_start, _, other in above[first:]:
            if other_start > end:
                break
            parents[root(run)] = root(other)
    above = row

print(sum(run == parent for run, parent in enumerate(parents)))
END

python3 -c 'print("P2 300 300 1", "0 1 " * 150 * 300)' > stripes.pgm

# Takes the edition, the design's other members, and the command's arguments.
rosette() {
  cat > design.json <<END
{"edition": $1, "printer": {"dpi": 2400, "min_line": 0.05}, "page": {"width": 60, "height": 60},
 "rosettes": [{"x": 30, "y": 30, "radius": 28}], $2}
END
  shift 2
  "$PROGRAM" -d design.json "$@"
}

# Edition 1 has fewer patches, and has to keep them. Its sums are from before there were editions.
check() {
  patches=$1 sum=$2
  shift 2
  [ "$(rosette 1 "$@" | sha256sum | head -c 16)" = "$sum" ]
  found=$(rosette 2 "$@" | python3 patches.py)
  [ "$found" = "$patches" ] || { echo "$*: $found patches, and not $patches"; exit 1; }
}

check 156 66ae5d63a64e5d90 '"lines": {"pitch": 2, "hairline": 0.3, "gap": 0.03}' A
check 156 9381e478c6522064 '"lines": {"pitch": 2, "hairline": 0.3, "gap": 0.08}' A
check 716 5c8fb81eca8fbcd4 '"lines": {"gap": 0.02}' C
check 716 9a577d81947ae6dd '"emblem": {"x": 3, "y": 3, "width": 54, "height": 54}' C -e stripes.pgm
