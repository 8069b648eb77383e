#!/bin/sh
# Feeds the program from sources that give a record at a time, as a datagram socket does. They drop
# whatever part of a record a read has no room for, and no byte may go missing that way.
set -eu
here=$(dirname "$0")
. "$here/common.sh"
needs python3 linux

python3 "$here/records.py"
