#!/bin/sh
# Tests the output and exit codes of the built program, $PROGRAM. It runs in an empty folder.
set -eu

# Runs a command, saves what it prints in the files out and err, and checks its exit code.
expect_exit() {
  expected_code=$1
  shift
  code=0
  "$@" > out 2> err || code=$?
  if [ "$code" != "$expected_code" ]; then
    echo "$*: expected exit code $expected_code, but got $code: $(cat err)"
    exit 1
  fi
}

expect_text() {
  grep -qF -- "$2" "$1" || { echo "expected '$2' in $1, but got: $(cat "$1")"; exit 1; }
}

cat > class <<'END'
style: vals
meter: 3/4
pattern: root:q rest:h
student: Ana
knows: G
END
printf 'style: vals\n| G | D7 |\n' > chart
printf 'style: vals\n| G       | D7       |\n| G:q -:h | ??:q -:h |\n' > expected
expect_exit 0 "$PROGRAM" --class class --student Ana < chart
diff expected out
expect_text err "stdin:2: Ana doesn't know D"

expect_exit 1 "$PROGRAM" --class class --student Ana class
expect_exit 2 "$PROGRAM" --class class --student Ana missing
expect_text err 'no such file or folder'

# A sheet that couldn't be saved in full isn't passed off as done.
if [ -w /dev/full ]; then
  expect_exit 3 sh -c '"$PROGRAM" --class class --student Ana chart > /dev/full'
  expect_text err 'the output is incomplete'
fi

expect_exit 0 "$PROGRAM" --help
expect_text out usage
