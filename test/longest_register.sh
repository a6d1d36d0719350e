#!/bin/sh
# Prints the most numbers that a register may have, on small pages, and is refused one more.
set -eu
. "$(dirname "$0")/common.sh"

cat > design.json <<'END'
{"printer": {"dpi": 72, "min_line": 0.1}, "page": {"width": 10, "height": 5}}
END
seq -f 'LIC-%06g' 100000 > register.txt
"$PROGRAM" --register register.txt -d design.json -o job.pdf
read_pdf job.pdf 72 > found.pbm
cmp labels.txt register.txt
"$PROGRAM" --register register.txt -d design.json | cmp - found.pbm

echo LIC-100001 >> register.txt
exits_with 2 "$PROGRAM" --register register.txt -d design.json > out 2> err
[ ! -s out ]
grep -q 'line 100001 ' err
