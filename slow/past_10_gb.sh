#!/bin/sh
# Makes a PDF of over 10 GB, follows all of its references, and compares some of its pages, on both
# sides of that size, with separate runs. It takes several minutes, and 12 GB in the current folder.
# Run it with the built program's path in PROGRAM.
set -eu
. "$(dirname "$0")/../test/common.sh"
trap 'rm -f year.pdf year.txt labels.txt found.pbm' EXIT

seq -f 'LIC-2027-%04g' 2600 > year.txt
certificate --register year.txt -o year.pdf
[ "$(wc -c < year.pdf)" -gt 10500000000 ]
read_pdf year.pdf 2400 650 > found.pbm
cmp labels.txt year.txt
for n in 0650 1300 1950 2600; do certificate "LIC-2027-$n"; done | cmp - found.pbm
