#!/bin/bash
# Compares files that are damaged in or with filler, but have lost and gained nothing. No byte may
# be called lost or added, as files or as pipes, and the report has to rebuild the second file.
set -eu

if ! command -v python3 > /dev/null; then
  echo "it needs python3" > "${SKIP_FILE:-/dev/stderr}"
  exit 0
fi

# Each pair has flipped bits, so none may pass.
report_as() {
  code=0
  "$PROGRAM" compare --max-ber 0 --max-loss 1e-5 "$2" "$3" > "$1" || code=$?
  [ "$code" = 1 ] || { echo "expected exit code 1, but got $code"; exit 1; }
}

for kind in archive bursts flip; do
  python3 "$(dirname "$0")/filler.py" "$kind" sent received
  report_as files sent received
  echo "$kind: $(grep '^total' files)"
  grep -q '^total .* lost=0 added=0 garbled=0 .* loss=0.00e+00 result=fail$' files

  STET_CORES=1 report_as pipes <(cat sent) <(cat received)
  cmp files pipes
  "$PROGRAM" compare --bytes sent received | "$PROGRAM" apply sent - | cmp - received
done
