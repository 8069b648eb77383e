#!/bin/sh
# Keeps one real stream silent for a while, beside each kind of other input. There has to be a
# warning just if that one is held up, and the comparison has to finish as if there had been none.
set -eu

if ! command -v python3 > /dev/null || [ "$(uname)" != Linux ]; then
  echo "it needs python3 and Linux" > "${SKIP_FILE:-/dev/stderr}"
  exit 0
fi

python3 "$(dirname "$0")/silence.py"
