#!/bin/bash
# Compares the two ends of a poor data link, as files and as pipes, and prints the time and the
# memory that each took. All have to give one report, which has to rebuild the second stream.
# To time the load that the program was tuned for, run it in an empty folder with 4000000000.
set -eu
here=$(dirname "$0")
. "$here/common.sh"
needs python3 gnu-time

python3 "$here/poor_link.py" "${1:-300000000}" sent received

compare_as() {
  expect_exit 1 /usr/bin/time -q -o "$1.cost" -f "%M KB, %e s" "$PROGRAM" compare "$2" "$3"
  mv out "$1"
  echo "$1: $(cat "$1.cost")"
}

compare_as files sent received
compare_as pipes <(cat sent) <(cat received)
cmp files pipes
STET_CORES=1 compare_as one_core <(cat sent) <(cat received)
cmp files one_core

head -c 1000000 sent > short_sent
head -c 1000000 received > short_received
compare_as megabyte short_sent short_received
[ "$(cut -d ' ' -f 1 files.cost)" -le $(($(cut -d ' ' -f 1 megabyte.cost) + 1024)) ]

# apply only exits with 0 if the check line is right, for files and for pipes.
compare 1 --bytes sent received
mv out report
"$PROGRAM" compare --bytes <(cat sent) <(cat received) | cmp - report
(set -o pipefail; "$PROGRAM" apply sent report | cmp - received)
