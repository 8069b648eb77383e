#!/bin/bash
# Compares the two ends of a poor data link, as files and as pipes, and prints the time and the
# memory that each took. Both have to give one report, which has to rebuild the second stream.
# To time the load that the program was tuned for, run it in an empty folder with 4000000000.
set -eu

if ! command -v python3 > /dev/null || [ ! -x /usr/bin/time ]; then
  echo "it needs python3 and GNU time" > "${SKIP_FILE:-/dev/stderr}"
  exit 0
fi

python3 "$(dirname "$0")/poor_link.py" "${1:-300000000}" sent received

compare_as() {
  code=0
  /usr/bin/time -q -f "$1: %e s, %M KB" "$PROGRAM" compare "$2" "$3" > "$1" || code=$?
  [ "$code" = 1 ] || { echo "expected exit code 1, but got $code"; exit 1; }
}

compare_as files sent received
compare_as pipes <(cat sent) <(cat received)
cmp files pipes

"$PROGRAM" compare --bytes sent received | "$PROGRAM" apply sent - | cmp - received
