#!/bin/sh
# Lets serial ports go quiet partway through. A pause may never be taken for a stream's end.
set -eu
here=$(dirname "$0")
. "$here/common.sh"
needs python3 linux pseudo-terminals

python3 "$here/pause.py"
