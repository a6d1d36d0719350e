#!/bin/sh
# Prints the example certificate with the built program, $PROGRAM, in an empty folder.
set -eu
examples=$(dirname "$0")/../examples

certificate() {
  "$PROGRAM" LIC-2027-0042 -d "$examples/certificate.json" -e "$examples/shield.pgm" "$@"
}

# A certificate that has been issued must print the same way for good. If this sum changes, so has
# every certificate's linework.
certificate -o page.pbm
echo "b21812c491662f7258fc7d1acd5723441db279a00af48fac9b1fb91ec9019e92  page.pbm" | sha256sum -c --quiet
[ "$(head -n 2 page.pbm | tr '\n' ' ')" = "P4 28063 19843 " ]

for rows in 7 37 256 4096; do
  certificate --strip-rows "$rows" | cmp - page.pbm
done

# The same goes for one of the second edition.
sed 's/"printer"/"edition": 2, &/' "$examples/certificate.json" > second.json
for rows in 7 96 4096; do
  sum=$("$PROGRAM" LIC-2027-0042 -d second.json -e "$examples/shield.pgm" --strip-rows "$rows" | sha256sum)
  [ "$sum" = "6cac8fd3d7938465ba5737914b8d24ade1d63d4b5ea2751c4b5cc9d4e017698e  -" ]
done

code=0
certificate > /dev/full 2> err || code=$?
[ "$code" = 3 ]
grep -q "the page wasn't written" err

# A reader that leaves early ends the command quietly, as it does other tools.
{ certificate 2> err || echo $? > code; } | head -c 100 > /dev/null
[ "$(cat code)" = 141 ]
[ ! -s err ]

# A warning that can't be written doesn't stop the page, whether standard error is full, closed or a
# pipe whose reader has left.
sed 's/"dpi": 2400/"dpi": 282/' "$examples/certificate.json" > coarse.json
proof() { "$PROGRAM" LIC-2027-0042 -d coarse.json -e "$examples/shield.pgm" "$@"; }
proof > proof.pbm 2> err
[ "$(grep -c 'too fine.* 283 ' err)" = 1 ]
echo "ace9424268d2406563186da044428dd67877cddfa8c412b8e70531a374a3fadb  proof.pbm" | sha256sum -c --quiet

mkfifo left
exec 4<> left 5> left 4<&-
for redirect in '2> /dev/full' '2>&-' '2>&5'; do
  eval "proof > printed.pbm $redirect"
  eval "proof -o saved.pbm $redirect"
  cmp printed.pbm proof.pbm
  cmp saved.pbm proof.pbm
  rm saved.pbm
done
