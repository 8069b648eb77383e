#!/bin/bash
# Measures a poor link, and a repetitive one on which the cores' guesses go wrong. Files and pipes,
# on one core or several, all have to get the figures that totals.py works out.
set -eu
here=$(dirname "$0")
. "$here/common.sh"
needs python3 gnu-time

# The same as `compare`, and it leaves the peak memory in the file peak_kb.
measure() { expect_exit "$1" /usr/bin/time -q -o peak_kb -f %M "$PROGRAM" compare "${@:2}"; }

check_figures() {
  compare 1 sent received
  mv out plain
  for interval in 1000 524288; do
    python3 "$here/totals.py" sent received "$interval" < plain > expected
    for cores in 1 4; do
      STET_CORES=$cores compare 1 --every "$interval" sent received
      cmp expected out
      STET_CORES=$cores compare 1 --every "$interval" <(cat sent) <(cat received)
      cmp expected out
    done
  done

  compare 0 --bytes --every 64K --max-ber 1 --max-loss 1 sent received
  (set -o pipefail; "$PROGRAM" apply sent out | cmp - received)
}

python3 "$here/repetitive.py" loop 1 sent received
check_figures
python3 "$here/poor_link.py" "${1:-170000000}" sent received
check_figures

# Running totals take no more memory for long files than for a megabyte.
measure 1 --every 256 <(head -c 1000000 sent) <(head -c 1000000 received)
small_pipes_kb=$(cat peak_kb)
measure 1 --every 256 <(cat sent) <(cat received)
[ "$(cat peak_kb)" -le $((small_pipes_kb + 1024)) ]

head -c 1000000 sent > short_sent
head -c 1000000 received > short_received
measure 1 --every 256 short_sent short_received
small_files_kb=$(cat peak_kb)
measure 1 --every 256 sent received
echo "peak memory: $small_files_kb KB for a megabyte, and $(cat peak_kb) KB for the whole files"
[ "$(cat peak_kb)" -le $((small_files_kb + 1024)) ]

# Every bit is flipped, in one stretch that has more of them than 32 bits can count.
size=600000000
measure 1 --max-ber 0.999999999999999999 <(head -c $size /dev/zero) \
  <(head -c $size /dev/zero | tr '\0' '\377')
diff - out <<END
adrift first=0 second=0
changed first=0+$size second=0+$size bits=$((8 * size))
total stretches=1 paired=$size lost=0 added=0 garbled=0 bits=$((8 * size)) ber=1.00e+00 loss=0.00e+00 result=fail
end first=$size second=$size
END
[ "$(cat peak_kb)" -le $((small_pipes_kb + 1024)) ]
