#!/bin/sh
# Changes a file's size in the middle of a comparison, for each way that a file can be given. Only
# one that keeps its size may get a finished report.
set -eu

if ! command -v python3 > /dev/null || [ "$(uname)" != Linux ]; then
  echo "it needs python3 and Linux" > "${SKIP_FILE:-/dev/stderr}"
  exit 0
fi

python3 "$(dirname "$0")/resized.py"
