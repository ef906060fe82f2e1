#!/bin/sh
# Tests the output and exit codes of the built program, $PROGRAM. It runs in an empty folder.
set -eu

# Runs a command, saves what it prints in the files out and err, and checks its exit code.
expect_exit() {
  expected_code=$1
  shift
  code=0
  "$@" > out 2> err || code=$?
  if [ "$code" != "$expected_code" ]; then
    echo "$*: expected exit code $expected_code, but got $code: $(cat err)"
    exit 1
  fi
}

expect_text() {
  grep -qF -- "$2" "$1" || { echo "expected '$2' in $1, but got: $(cat "$1")"; exit 1; }
}

# Starts the program with these arguments, to be asked one line at a time through named pipes.
start_session() {
  timeout 60 "$PROGRAM" "$@" < questions > answers 2> session_err &
  session=$!
  exec 3> questions 4< answers
}

# Sends a line, and checks its answer while the pipe is still open.
expect_answer() {
  echo "$1" >&3
  read -r answer <&4
  [ "$answer" = "$2" ] || { echo "$1: expected '$2', but got '$answer'"; exit 1; }
}

end_session() {
  exec 3>&-
  wait $session || { echo "the session failed: $(cat session_err)"; exit 1; }
}

mkfifo questions answers

echo '-5 8 -2 5 -8 2' > trefoil
expect_exit 0 "$PROGRAM" code trefoil
expect_text out 'O1 U2 O3 U1 O2 U3'

echo 'O1 O1' > bad
expect_exit 2 "$PROGRAM" code bad
expect_text err 'once over and once under'

# A search that writes one diagram gets its answer without having to close the pipe.
start_session code
expect_answer 'U7 O7' 'O1 U1'
end_session

# A long session begins by reading the register's file, and goes on from memory. It doesn't see an
# add that comes after its first input, and a refusal ends it though the pipe is still open.
expect_exit 0 "$PROGRAM" add register trefoil
echo 'O1 U1' > kink
start_session find register
for round in $(seq 40); do
  expect_answer "$(cat trefoil)" 1
  if [ "$round" = 1 ]; then expect_exit 0 "$PROGRAM" add register kink; fi
  expect_answer "$(cat kink)" 'not registered'
done
cat bad >&3
expect_exit 2 wait $session
expect_text session_err 'line 81:'
exec 3>&-

# `variants` answers each line as it arrives too, before and after it loads the register.
echo 'O1- U1-' > signed_kink
expect_exit 0 "$PROGRAM" add register signed_kink
start_session variants register
for round in $(seq 40); do expect_answer 'U7+ O7+' '2 3'; done
end_session

# So does `show --dt`.
start_session show --dt register
for round in $(seq 40); do expect_answer 1 '[4, 6, 2]'; done
end_session

# The program's limits let it make a register, and sync its folder, at the far end of a link.
mkdir elsewhere
ln -s elsewhere/register link
expect_exit 0 "$PROGRAM" add link trefoil
expect_exit 0 "$PROGRAM" add link kink
expect_exit 0 "$PROGRAM" show elsewhere/register 2
expect_text out 'O1 U1'
[ -L link ]

# What an add prints is known to the lookups that it's piped into, on a new register and an old one.
(sleep 0.5; cat trefoil) | "$PROGRAM" add piped 2> err | "$PROGRAM" show --dt piped > out
expect_text out '[4, 6, 2]'
(sleep 0.5; cat kink trefoil) | "$PROGRAM" add piped 2> err | "$PROGRAM" show piped | "$PROGRAM" find piped > out
[ "$(cat out)" = "$(printf '2\n1')" ]

# So it is through a named pipe, which is opened before the add begins.
"$PROGRAM" find piped questions > out &
session=$!
(sleep 0.5; "$PROGRAM" add piped signed_kink 2> err | "$PROGRAM" show piped) > questions
wait $session
[ "$(cat out)" = 3 ]
