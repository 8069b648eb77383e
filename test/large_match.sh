#!/bin/sh
# Times large matches, which have to take about as long as the default.
set -eu
here=$(dirname "$0")
. "$here/common.sh"
needs python3

STET_CORES=1 python3 "$here/large_match.py"
