#!/bin/sh
# Times large matches, which have to take about as long as the default.
set -eu

if ! command -v python3 > /dev/null; then
  echo "it needs python3" > "${SKIP_FILE:-/dev/stderr}"
  exit 0
fi

STET_CORES=1 python3 "$(dirname "$0")/large_match.py"
