#!/bin/sh
# Runs the built program with a standard output or error that can't be written.
set -eu
. "$(dirname "$0")/common.sh"

exits_with 3 certificate LIC-2027-0042 > /dev/full 2> err
grep -q "the page wasn't written" err
exits_with 3 certificate --register "$examples/register.txt" --format pdf > /dev/full 2> err

# A reader that leaves early ends the command quietly, as it does other tools.
{ certificate LIC-2027-0042 2> err || echo $? > code; } | head -c 100 > /dev/null
[ "$(cat code)" = 141 ]
[ ! -s err ]

# A warning that can't be written doesn't stop the page, whether standard error is full, closed or a
# pipe whose reader has left.
sed 's/"dpi": 2400/"dpi": 282/' "$examples/certificate.json" > coarse.json
proof() { with_shield LIC-2027-0042 -d coarse.json "$@"; }
proof > proof.pbm 2> err
[ "$(grep -c 'too fine.* 283 ' err)" = 1 ]
echo "ace9424268d2406563186da044428dd67877cddfa8c412b8e70531a374a3fadb  proof.pbm" | sha256sum -c --quiet

mkfifo left
exec 4<> left 5> left 4<&-
for redirect in '2> /dev/full' '2>&-' '2>&5'; do
  eval "proof > printed.pbm $redirect"
  eval "proof -o saved.pbm $redirect"
  cmp printed.pbm proof.pbm
  cmp saved.pbm proof.pbm
  rm saved.pbm
done
