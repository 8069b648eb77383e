#!/bin/sh
# Compares two long pipes that differ near their ends, and checks the report and the peak memory.
# By default the offsets are just too large for 32 bits. slow/terabyte.sh passes a larger size.
set -eu
here=$(dirname "$0")
. "$here/common.sh"
needs /proc

size=${1:-4400000000}

# Compares the output of two commands. The peak memory is noted just before the second one ends.
# That waits for the first, since the second can be read ahead before the rings are allocated.
compare_outputs() {
  "$PROGRAM" compare first second > report &
  pid=$!
  "$1" > first &
  writer=$!
  { "$2"; wait "$writer"; awk '/^VmHWM/ { print $2 }' "/proc/$pid/status" > peak_kb; } > second
  expect_exit "$3" wait "$pid"
  wait
}

megabyte() { head -c 1000000 /dev/zero; }

# Each number's line is 8 bytes. 100,000 lines are lost, and later 300,000 are overwritten, which is
# more than the window holds.
sent() { head -c "$size" /dev/zero; seq 1000000 1999999; }
received() {
  head -c "$size" /dev/zero
  seq 1000000 1999999 | sed -e '100001,200000d' -e '500001,800000s/.*/garbage/'
}

mkfifo first second
compare_outputs megabyte megabyte 0
small_kb=$(cat peak_kb)

compare_outputs sent received 1
diff - report <<END
lost first=$((size + 800001))+800000 second=$((size + 800001))+0
adrift first=$((size + 4000000)) second=$((size + 3200000))
changed first=$((size + 4000000))+2399999 second=$((size + 3200000))+2399999
end first=$((size + 8000000)) second=$((size + 7200000))
END

large_kb=$(cat peak_kb)
echo "peak memory: $small_kb KB for a megabyte, and $large_kb KB for $size bytes"
[ "$large_kb" -le $((small_kb + 1024)) ]
