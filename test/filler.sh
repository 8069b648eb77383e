#!/bin/bash
# Compares files that are damaged in or with filler, but have lost and gained nothing. No byte may
# be called lost or added, as files or as pipes, and the report has to rebuild the second file.
set -eu
here=$(dirname "$0")
. "$here/common.sh"
needs python3

# Each pair has flipped bits, so none may pass.
report_as() {
  compare 1 --max-ber 0 --max-loss 1e-5 "$2" "$3"
  mv out "$1"
}

for kind in archive bursts flip; do
  python3 "$here/filler.py" "$kind" sent received
  report_as files sent received
  echo "$kind: $(grep '^total' files)"
  grep -q '^total .* lost=0 added=0 garbled=0 .* loss=0.00e+00 result=fail$' files

  STET_CORES=1 report_as pipes <(cat sent) <(cat received)
  cmp files pipes
  "$PROGRAM" compare --bytes sent received | "$PROGRAM" apply sent - | cmp - received
done
