#!/bin/sh
# Changes a file's size in the middle of a comparison, for each way that a file can be given. Only
# one that keeps its size may get a finished report.
set -eu
here=$(dirname "$0")
. "$here/common.sh"
needs python3 linux

python3 "$here/resized.py"
