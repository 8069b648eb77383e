#!/bin/sh
# Runs test/long.sh on a terabyte, which takes about a quarter of an hour.
# Set PROGRAM to the built program's absolute path.
set -eu

script=$(cd "$(dirname "$0")/../test" && pwd)/long.sh
folder=$(mktemp -d)
trap 'rm -r "$folder"' EXIT
cd "$folder"
"$script" $((1 << 40))
