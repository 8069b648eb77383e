#!/bin/sh
# Compares a terminal device, as a serial port is, with a pipe that the same source feeds in bursts.
# Each is often awaited while the other is being read, and no byte may go missing then.
set -eu
here=$(dirname "$0")
. "$here/common.sh"
needs python3 pseudo-terminals

# A named device has a pump. On standard input it's read as a pipe is, so its reads get canceled.
for way in "named 1" "named 0" "stdin 1"; do
  python3 "$here/serial_link.py" first $way
  python3 "$here/serial_link.py" second $way
  STET_CORES=1 python3 "$here/serial_link.py" second $way
done
