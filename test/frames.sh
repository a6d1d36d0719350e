#!/bin/sh
# Frames text areas with the built program, at real sizes.
set -eu
. "$(dirname "$0")/common.sh"

# This is README.md's example. It's the example certificate with a band of 24 pixels added, around the
# pixels from (11669, 17763) to just before (16394, 18520).
sed 's/"height": 8}/"height": 8, "frame": 0.25}/' "$examples/certificate.json" > framed.json
certificate LIC-2027-0042 > plain.pbm
python3 - > expected.pbm <<'END'
import sys

page = bytearray(open("plain.pbm", "rb").read())
start, size = len(b"P4\n28063 19843\n"), 3508

def run(left, right):
    return (1 << 8 * size - left) - (1 << 8 * size - right)

for y in range(17763 - 24, 18520 + 24):
    ink = run(11669 - 24, 16394 + 24) - (run(11669, 16394) if 17763 <= y < 18520 else 0)
    row = slice(start + y * size, start + (y + 1) * size)
    page[row] = (int.from_bytes(page[row], "big") | ink).to_bytes(size, "big")

sys.stdout.buffer.write(page)
END

for rows in 37 96 4096; do
  with_shield LIC-2027-0042 -d framed.json --strip-rows "$rows" | cmp - expected.pbm
done

# A framed seal has the same pixels in a PDF.
cat > seal.json <<'END'
{"edition": 2, "printer": {"dpi": 1200, "min_line": 0.1}, "page": {"width": 60, "height": 60},
 "text": [{"x": 15, "y": 26, "width": 30, "height": 8, "frame": 0.25}],
 "rosettes": [{"x": 30, "y": 30, "radius": 28}]}
END
"$PROGRAM" A-1 -o seal.pdf -d seal.json
read_pdf seal.pdf 1200 > found.pbm
"$PROGRAM" A-1 -d seal.json | cmp - found.pbm

# The widest frame at the highest resolution is 5,040 pixels. Here it fills the widest page's first
# row, which has 1,007,874 pixels.
cat > wide.json <<'END'
{"printer": {"dpi": 12800, "min_line": 0.001}, "page": {"width": 2000, "height": 22},
 "text": [{"x": 10.002, "y": 10.002, "width": 1979.996, "height": 1, "frame": 10}]}
END
"$PROGRAM" A-1 -d wide.json | cksum > sum
python3 - <<'END' | cksum | cmp - sum
import sys

out = sys.stdout.buffer
full, sides = ((1 << 1007874) - 1) << 6, (((1 << 5040) - 1) * (1 + (1 << 1007874 - 5040))) << 6
out.write(b"P4\n1007874 11087\n")
for rows, ink in (5040, full), (505, sides), (5040, full), (502, 0):
    row = ink.to_bytes(125985, "big")
    for _ in range(rows):
        out.write(row)
END

# These 500 areas all lie in each other's frames, in two staircases. The pieces mustn't multiply.
python3 - > stairs.json <<'END'
import json

text = [{"x": (2000 + 2 * i + d) / 100, "y": (3000 - 2 * i + d) / 100, "width": 1, "height": 1,
         "frame": 10} for i in range(250) for d in (0, 500)]
print(json.dumps({"printer": {"dpi": 2400, "min_line": 0.05},
                  "page": {"width": 50, "height": 50}, "text": text}))
END
timeout 60 "$PROGRAM" A-1 -d stairs.json -o stairs.pbm
