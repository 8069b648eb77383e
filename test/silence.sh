#!/bin/sh
# Keeps one real stream silent for a while, beside each kind of other input. There has to be a
# warning just if that one is held up, and the comparison has to finish as if there had been none.
set -eu
here=$(dirname "$0")
. "$here/common.sh"
needs python3 linux

python3 "$here/silence.py"
