#!/bin/sh
# A save that fails ends the run at once. If it waited for the next page's plate, so would a signal.
set -eu
. "$(dirname "$0")/common.sh"

cat > heavy.json <<'END'
{"edition": 2, "printer": {"dpi": 1270, "min_line": 0.02}, "page": {"width": 300, "height": 300},
 "lines": {"pitch": 0.2, "hairline": 0.02, "gap": 0.02},
 "rosettes": [{"x": 150, "y": 150, "radius": 145}]}
END
seq 2 > two.txt
mkdir out
echo earlier > out/job.pbm

# This limit, in blocks of 512 bytes, is reached in the first page's last strip.
(
  trap '' XFSZ
  ulimit -f 54000
  STET_CORES=1 exec "$PROGRAM" --register two.txt -d heavy.json --strip-rows 4096 -o out/job.pbm 2> err
) &
while [ "$(ls -A out)" = job.pbm ] && [ ! -s err ]; do
  kill -0 $! || break
  sleep 0.02
done
while [ "$(ls -A out)" != job.pbm ] && [ ! -s err ]; do
  kill -0 $! || break
  sleep 0.02
done
sleep 3
grep -q "the page wasn't written" err

exits_with 3 wait $!
[ "$(ls -A out)" = job.pbm ]
[ "$(cat out/job.pbm)" = earlier ]
