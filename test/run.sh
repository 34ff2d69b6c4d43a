#!/bin/sh
# Tests the output and exit codes of the built program, $PROGRAM. It runs in an empty folder.
set -eu

# Runs a command, saves what it prints in the files out and err, and checks its exit code.
expect_exit() {
  expected_code=$1
  shift
  code=0
  "$@" > out 2> err || code=$?
  if [ "$code" != "$expected_code" ]; then
    echo "$*: expected exit code $expected_code, but got $code: $(cat err)"
    exit 1
  fi
}

expect_text() {
  grep -qF -- "$2" "$1" || { echo "expected '$2' in $1, but got: $(cat "$1")"; exit 1; }
}

printf 'gap 30\nsection a 20\nbook t 8:00 a\ncancel t\n' > in
expect_exit 0 "$PROGRAM" in
expect_text out 't: canceled'

# A full disk mustn't pass for a refused request.
printf 'gap 30\nsection a 20\nextra x 8:00 a a\nextra y 8:00 a a by 8:00\n' > refused
expect_exit 1 "$PROGRAM" refused
expect_exit 101 sh -c '"$PROGRAM" in > /dev/full'
expect_exit 101 sh -c '"$PROGRAM" refused > /dev/full'

expect_exit 2 "$PROGRAM" missing
expect_text err 'no such file or folder'

expect_exit 0 "$PROGRAM" --help
expect_text out usage
