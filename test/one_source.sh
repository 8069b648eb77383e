#!/bin/sh
# One source feeds both streams, as when a link is tapped at each end. The link loses far more than
# a pipe holds, so the source stalls unless one stream is read while the other is awaited.
set -eu
here=$(dirname "$0")
. "$here/common.sh"

mkfifo sent received

# Runs the link, compares the streams in the given order, and expects the given two lines.
expect_report() {
  seq 1000000 1999999 | tee sent | sed '1001,121000d' > received &
  expect_exit 1 timeout 60 "$PROGRAM" compare "$1" "$2"
  wait
  printf '%s\n' "$3" "$4" | diff - out
}

expect_report sent received 'lost first=8001+960000 second=8001+0' 'end first=8000000 second=7040000'
expect_report received sent 'added first=8001+0 second=8001+960000' 'end first=7040000 second=8000000'
