#!/bin/sh
# Gives one source as both inputs. If each would get only some of its bytes, it has to be refused.
set -eu
here=$(dirname "$0")
. "$here/common.sh"
needs python3 linux pseudo-terminals

python3 "$here/shared.py"
