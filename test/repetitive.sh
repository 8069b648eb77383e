#!/bin/bash
# Compares files of repetitive data in legs of their real sizes. A core's guess at where such files
# are in step is often wrong, and the report still has to be the one that a single core prints.
# To try other files, pass their seeds.
set -eu

if ! command -v python3 > /dev/null; then
  echo "it needs python3" > "${SKIP_FILE:-/dev/stderr}"
  exit 0
fi

report_as() {
  code=0
  STET_CORES=$2 "$PROGRAM" compare "${@:3}" > "$1" || code=$?
  [ "$code" = 1 ] || { echo "expected exit code 1, but got $code"; exit 1; }
}

for seed in ${*:-1}; do
  for kind in frames loop silence blocks; do
    echo "$kind, with seed $seed"
    python3 "$(dirname "$0")/repetitive.py" "$kind" "$seed" sent received
    for options in "" "--bytes" "--window 64K --match 100"; do
      report_as one_core 1 $options sent received
      for cores in 2 4; do
        report_as legs "$cores" $options sent received
        cmp one_core legs
      done
    done

    "$PROGRAM" compare --bytes sent received | "$PROGRAM" apply sent - | cmp - received
  done
done
