#!/bin/sh
# Compares a terminal device, as a serial port is, with a pipe that the same source feeds in bursts.
# Each is often awaited while the other is being read, and no byte may go missing then.
set -eu

if ! command -v python3 > /dev/null || [ ! -e /dev/ptmx ]; then
  echo "it needs python3 and pseudo-terminals" > "${SKIP_FILE:-/dev/stderr}"
  exit 0
fi

python3 "$(dirname "$0")/serial_link.py" first
python3 "$(dirname "$0")/serial_link.py" second
STET_CORES=1 python3 "$(dirname "$0")/serial_link.py" second
