#!/bin/sh
# Gives one source as both inputs. If each would get only some of its bytes, it has to be refused.
set -eu

if ! command -v python3 > /dev/null || [ "$(uname)" != Linux ] || [ ! -e /dev/ptmx ]; then
  echo "it needs python3, Linux and pseudo-terminals" > "${SKIP_FILE:-/dev/stderr}"
  exit 0
fi

python3 "$(dirname "$0")/shared.py"
