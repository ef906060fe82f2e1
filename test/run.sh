#!/bin/sh
# Tests the output and exit codes of the built program, $PROGRAM. It runs in an empty folder.
set -eu

# Runs a command, saves what it prints in the files out and err, and checks its exit code.
expect_exit() {
  expected_code=$1
  shift
  code=0
  "$@" > out 2> err || code=$?
  if [ "$code" != "$expected_code" ]; then
    echo "$*: expected exit code $expected_code, but got $code: $(cat err)"
    exit 1
  fi
}

expect_text() {
  grep -qF -- "$2" "$1" || { echo "expected '$2' in $1, but got: $(cat "$1")"; exit 1; }
}

echo '-5 8 -2 5 -8 2' > trefoil
expect_exit 0 "$PROGRAM" code trefoil
expect_text out 'O1 U2 O3 U1 O2 U3'

echo 'O1 O1' > bad
expect_exit 2 "$PROGRAM" code bad
expect_text err 'once over and once under'

# A search that writes one diagram gets its answer without having to close the pipe.
mkfifo questions answers
timeout 60 "$PROGRAM" code < questions > answers &
exec 3> questions 4< answers
echo 'U7 O7' >&3
read -r answer <&4
[ "$answer" = 'O1 U1' ]
exec 3>&-
wait $!
