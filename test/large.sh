#!/bin/sh
# Streams the example certificate at the highest resolution: 16 billion pixels, or 2 GB.
set -eu
. "$(dirname "$0")/common.sh"

for edition in 1 2; do
  sed "s/\"dpi\": 2400/\"dpi\": 12800/; s/\"printer\"/\"edition\": $edition, &/" \
    "$examples/certificate.json" > design.json
  size=$(with_shield LIC-2027-0042 -d design.json | wc -c)

  # The page is 149,669 by 105,827 pixels, after a header of 17 bytes.
  [ "$size" -eq $((17 + (149669 + 7) / 8 * 105827)) ]
done
