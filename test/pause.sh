#!/bin/sh
# Lets serial ports go quiet partway through. A pause may never be taken for a stream's end.
set -eu

if ! command -v python3 > /dev/null || [ "$(uname)" != Linux ] || [ ! -e /dev/ptmx ]; then
  echo "it needs python3, Linux and pseudo-terminals" > "${SKIP_FILE:-/dev/stderr}"
  exit 0
fi

python3 "$(dirname "$0")/pause.py"
