#!/bin/sh
# Tests the output and exit codes of the built program, $PROGRAM. It runs in an empty folder.
set -eu

# Runs a command, saves what it prints in the files out and err, and checks its exit code.
expect_exit() {
  expected_code=$1
  shift
  code=0
  "$@" > out 2> err || code=$?
  if [ "$code" != "$expected_code" ]; then
    echo "$*: expected exit code $expected_code, but got $code: $(cat err)"
    exit 1
  fi
}

expect_text() {
  grep -qF -- "$2" "$1" || { echo "expected '$2' in $1, but got: $(cat "$1")"; exit 1; }
}

expect_exit 2 "$PROGRAM" missing nests rates
expect_text err 'no such file or folder'

expect_exit 0 "$PROGRAM" --help
expect_text out usage
expect_text out curve_group

# README.md's first report is what the example gives.
top=$(dirname "$0")/..
expect_exit 0 "$PROGRAM" "$top/example/lines.csv" "$top/example/nests.csv" "$top/example/rates.csv" \
  --areas "$top/example/areas.csv"
sed -n '/^DENSITY PER/,/^Total/p' "$top/README.md" > expected
sed '/^Total/q' out | diff expected -

# So is its comparison, even if the rates come through a pipe.
cat "$top/example/rates.csv" | expect_exit 0 "$PROGRAM" \
  "$top/example/lines.csv" "$top/example/nests.csv" /dev/stdin --areas "$top/example/areas.csv" \
  --earlier-lines "$top/example/lines.csv" --earlier-nests "$top/example/earlier-nests.csv"
sed -n '/^CHANGE IN/,/^Overall/p' "$top/README.md" > expected
sed '/^Overall/q' out | diff expected -
