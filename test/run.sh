#!/bin/sh
# Checks the output and the exit codes of the built program, $PROGRAM.
set -eu

expect_exit() {
  expected=$1
  shift
  code=0
  "$@" 2> err || code=$?
  [ "$code" = "$expected" ] || { echo "$*: exited with $code, not $expected: $(cat err)" >&2; exit 1; }
}

example=$(dirname "$0")/../examples/storm.json
expect_exit 0 "$PROGRAM" "$example" > out
diff "${example%.json}.txt" out

expect_exit 1 "$PROGRAM" < /dev/null
expect_exit 2 "$PROGRAM" missing.json
expect_exit 2 "$PROGRAM" --no-such-option "$example"
if [ -w /dev/full ]; then
  expect_exit 3 "$PROGRAM" "$example" > /dev/full
  expect_exit 3 "$PROGRAM" --help > /dev/full
fi

expect_exit 0 "$PROGRAM" --help > out
diff - out <<'END'
usage: general-average [options] [FILE]
Reads a voyage in JSON from FILE or standard input, and prints who pays and who receives.
  --json  print the statement as JSON
  -h, --help
END
