#!/bin/sh
# Feeds the program from sources that give a record at a time, as a datagram socket does. They drop
# whatever part of a record a read has no room for, and no byte may go missing that way.
set -eu

if ! command -v python3 > /dev/null || [ "$(uname)" != Linux ]; then
  echo "it needs python3 and Linux" > "${SKIP_FILE:-/dev/stderr}"
  exit 0
fi

python3 "$(dirname "$0")/records.py"
