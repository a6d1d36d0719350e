#!/bin/sh
# Tries the built program, $PROGRAM, in an empty folder.
set -eu

echo '{"printer": {"dpi": 254, "min_line": 0.1}, "page": {"width": 80, "height": 60}}' > design.json
"$PROGRAM" A-1 -d design.json -o page.pbm
"$PROGRAM" A-1 -d design.json | cmp - page.pbm
[ "$(head -n 2 page.pbm | tr '\n' ' ')" = "P4 800 600 " ]
