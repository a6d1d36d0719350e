#!/bin/sh
# Pins the bits of the A4 example. A certificate that has been issued must print the same way for
# good, and if one of these sums changes, so has every certificate's linework.
set -eu
. "$(dirname "$0")/common.sh"

certificate LIC-2027-0042 -o page.pbm
echo "b21812c491662f7258fc7d1acd5723441db279a00af48fac9b1fb91ec9019e92  page.pbm" | sha256sum -c --quiet
[ "$(head -n 2 page.pbm | tr '\n' ' ')" = "P4 28063 19843 " ]

for rows in 7 37 256 4096; do
  certificate LIC-2027-0042 --strip-rows "$rows" | cmp - page.pbm
done

# The same goes for one of the second edition.
sed 's/"printer"/"edition": 2, &/' "$examples/certificate.json" > second.json
for rows in 7 96 4096; do
  sum=$(with_shield LIC-2027-0042 -d second.json --strip-rows "$rows" | sha256sum)
  [ "$sum" = "6cac8fd3d7938465ba5737914b8d24ade1d63d4b5ea2751c4b5cc9d4e017698e  -" ]
done
