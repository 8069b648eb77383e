#!/bin/bash
# Compares files of repetitive data in legs of their real sizes. A core's guess at where such files
# are in step is often wrong, and the report still has to be the one that a single core prints.
# To try other files, pass their seeds.
set -eu
here=$(dirname "$0")
. "$here/common.sh"
needs python3

for seed in ${*:-1}; do
  for kind in frames loop silence blocks; do
    echo "$kind, with seed $seed"
    python3 "$here/repetitive.py" "$kind" "$seed" sent received
    for options in "" "--bytes" "--window 64K --match 100"; do
      STET_CORES=1 compare 1 $options sent received
      mv out one_core
      for cores in 2 4; do
        STET_CORES=$cores compare 1 $options sent received
        cmp one_core out
      done
    done

    "$PROGRAM" compare --bytes sent received | "$PROGRAM" apply sent - | cmp - received
  done
done
