#!/bin/bash
# Lists only the large stretches of a poor link, and of a repetitive one on which the cores' guesses
# go wrong. Files and pipes, on one core or several, all have to give the full report less its small
# stretches, and the same exit code.
set -eu
here=$(dirname "$0")
. "$here/common.sh"
needs python3

without_small() {
  awk -F '[ +]' -v size="$1" '
    /^(lost|added|changed) / && !is_adrift && $3 < size && $5 < size { hidden++; next }
    /^(total|end) / && hidden { print "hidden stretches=" hidden; hidden = 0 }
    { is_adrift = /^adrift /; print }'
}

# Takes the exit code to expect, and then the other options.
check_hiding() {
  compare "$@" sent received
  mv out whole
  for size in 2 16384 1073741824; do
    without_small "$size" < whole > expected
    grep -q '^hidden ' expected
    for cores in 1 4; do
      STET_CORES=$cores compare "$@" --min-size "$size" sent received
      cmp expected out
      STET_CORES=$cores compare "$@" --min-size "$size" <(cat sent) <(cat received)
      cmp expected out
    done
  done
}

check_link() {
  check_hiding 1
  check_hiding 0 --every 100K --max-ber 1 --max-loss 1

  compare 1 --bytes --min-size 16K sent received
  (set -o pipefail; "$PROGRAM" apply sent out | cmp - received)
}

python3 "$here/repetitive.py" loop 1 sent received
check_link
python3 "$here/poor_link.py" "${1:-170000000}" sent received
check_link

# The only difference is hidden, in a leg that another core compares ahead.
seq 1 1000000 > sent
sed '500000s/5/S/' sent > received
STET_CORES=4 compare 1 --min-size 1K sent received
printf 'hidden stretches=1\nend first=6888896 second=6888896\n' | diff - out
