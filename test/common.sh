# What the scripts in this folder share. With no #! line, it isn't run as one of them.

# Skips the calling script unless this machine has each of the things that are named.
needs() {
  for need in "$@"; do
    case $need in
      python3) command -v python3 > /dev/null ;;
      gnu-time) [ -x /usr/bin/time ] ;;
      linux) [ "$(uname)" = Linux ] ;;
      pseudo-terminals) [ -e /dev/ptmx ] ;;
      /proc) [ -r /proc/self/status ] ;;
      *) echo "there's no way to check for $need"; exit 1 ;;
    esac || { echo "it needs $need" > "${SKIP_FILE:-/dev/stderr}"; exit 0; }
  done
}

# Takes the exit code to expect, and then a command. Its output is left in the files out and err.
expect_exit() {
  expected_code=$1
  shift
  code=0
  "$@" > out 2> err || code=$?
  if [ "$code" != "$expected_code" ]; then
    echo "$*: expected exit code $expected_code, but got $code: $(cat err)"
    exit 1
  fi
}

# The same for the program's compare command, given its arguments.
compare() {
  expected_code=$1
  shift
  expect_exit "$expected_code" "$PROGRAM" compare "$@"
}
