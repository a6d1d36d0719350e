#!/bin/sh
# Prints registers with the built program, and reads the PDFs back with read_pdf.py.
set -eu
. "$(dirname "$0")/common.sh"

job() { certificate --register "$examples/register.txt" "$@"; }

# This is README.md's example. Each page is the one that its number gives alone.
job -o job.pdf
while read -r number; do certificate "$number"; done < "$examples/register.txt" > pages.pbm
job | cmp - pages.pbm
read_pdf job.pdf 2400 > found.pbm
cmp found.pbm pages.pbm
cmp labels.txt "$examples/register.txt"
rm found.pbm pages.pbm

certificate LIC-2027-0042 -o one.pdf
[ "$(wc -c < one.pdf)" -lt 8000000 ]
echo LIC-2027-0042 | certificate --register /dev/stdin --format pdf | cmp - one.pdf

for cores in 1 3 8; do STET_CORES=$cores job --format pdf | cmp - job.pdf; done
for rows in 7 37 4096; do job --format pdf --strip-rows "$rows" | cmp - job.pdf; done

# A label keeps any character. The third number's is one that an argument has escaped.
cat > seal.json <<'END'
{"edition": 2, "printer": {"dpi": 1200, "min_line": 0.05}, "page": {"width": 60, "height": 60},
 "rosettes": [{"x": 30, "y": 30, "radius": 28}]}
END
printf 'LIC-2027-0001\n\303\211 (7)\\2\nA\364\217\273\277\n\360\237\230\200 >\n' > odd.txt
"$PROGRAM" --register odd.txt -d seal.json -o odd.pdf
read_pdf odd.pdf 1200 > found.pbm
while read -r number; do "$PROGRAM" "$number" -d seal.json; done < odd.txt | cmp - found.pbm
cmp labels.txt odd.txt

# Only NUMBER may have an invisible one.
printf '\360\237\230\200\t>\n' > tabbed.txt
"$PROGRAM" "$(cat tabbed.txt)" -d seal.json -o tabbed.pdf
read_pdf tabbed.pdf 1200 > found.pbm
"$PROGRAM" "$(cat tabbed.txt)" -d seal.json | cmp - found.pbm
cmp labels.txt tabbed.txt
