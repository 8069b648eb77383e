#!/bin/sh
# One source feeds both streams through a link that loses more than the window, so the source and
# the comparison wait for each other. That has to be said on standard error.
set -eu
here=$(dirname "$0")
. "$here/common.sh"

mkfifo sent received
head -c 20000000 /dev/urandom > noise

lossy_link() { head -c 5000000; tail -c +1500001; }

start_source() { tee sent < noise | lossy_link > received & }

start_source
"$PROGRAM" compare sent received > out 2> err &
program=$!
for _ in $(seq 60); do [ -s err ] || sleep 0.5; done
kill "$program"
wait
sed 's/byte [0-9][0-9]* /byte N /' err > warning
diff - warning <<END
streamcmp: waiting for second at byte N with no room for more of first; if one source feeds both, try a larger --window
END

# The warning's advice works.
start_source
expect_exit 1 timeout 60 "$PROGRAM" compare -w 4M sent received
wait
grep -q '^lost first=50000..+1500000 second=50000..+0$' out
[ "$(sed 1d out)" = "end first=20000000 second=18500000" ]
