#!/bin/sh
# Tests the output and exit codes of the built program, $PROGRAM, on real files and pipes.
set -eu
here=$(dirname "$0")
. "$here/common.sh"

expect_text() {
  grep -qF -- "$2" "$1" || { echo "expected '$2' in $1, but got: $(cat "$1")"; exit 1; }
}

seq 1 100000 > sent
sed -e '1000,1099d' -e '5000s/5/S/' -e '70000a extra' sent > received
cat > expected <<END
lost first=3889+500 second=3889+0
changed first=23888+1 second=23388+1
added first=408894+0 second=408394+6
end first=588895 second=588401
END

expect_exit 0 "$PROGRAM" compare sent sent
expect_exit 1 "$PROGRAM" compare sent received
diff expected out

# Pipes that deliver a few bytes at a time give the same report.
mkfifo pipe
dd if=sent of=pipe bs=7 2> /dev/null &
dd if=received bs=1021 2> /dev/null | expect_exit 1 "$PROGRAM" compare pipe -
wait
diff expected out

"$PROGRAM" compare --bytes sent received | expect_exit 0 "$PROGRAM" apply sent -
cmp received out

# gzip ends with the same CRC-32, low byte first.
if command -v gzip > /dev/null; then
  crc=$(gzip < received | tail -c 8 | od -An -N4 -tx1 | awk '{ print $4 $3 $2 $1 }')
  expect_exit 1 "$PROGRAM" compare --bytes sent received
  expect_text out "check crc32=$crc"
fi

expect_exit 2 "$PROGRAM" compare pipe ./pipe
expect_text err 'the same stream'
echo hello | expect_exit 2 "$PROGRAM" compare - /dev/stdin
expect_text err 'the same stream'

# The files in /proc give their size as 0, and those in /sys as a page.
for file in /proc/version /sys/devices/system/cpu/possible; do
  if [ -r "$file" ]; then
    cat "$file" > copy
    expect_exit 0 "$PROGRAM" compare "$file" copy
    expect_exit 0 "$PROGRAM" compare copy - < "$file"
  fi
done

expect_exit 2 "$PROGRAM" compare sent missing
expect_text err 'no such file or folder'

# A report that can't be written is trouble, and not an answer.
if [ -w /dev/full ]; then
  expect_exit 2 sh -c '"$0" compare sent received > /dev/full' "$PROGRAM"
fi

expect_exit 0 "$PROGRAM" --help
expect_text out usage
