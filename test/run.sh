#!/bin/sh
# Tests the output and exit codes of the built program, $PROGRAM. It runs in an empty folder.
set -eu

# Runs a command, saves what it prints in the files out and err, and checks its exit code.
expect_exit() {
  expected_code=$1
  shift
  code=0
  "$@" > out 2> err || code=$?
  if [ "$code" != "$expected_code" ]; then
    echo "$*: expected exit code $expected_code, but got $code: $(cat err)"
    exit 1
  fi
}

expect_text() {
  grep -qF -- "$2" "$1" || { echo "expected '$2' in $1, but got: $(cat "$1")"; exit 1; }
}

# The README's example, as it's written. The ball really landed at x = 4210 mm, y = -11910 mm.
project=$(dirname "$0")/..
mkdir -p readme/out
ln -s "$PROGRAM" readme/out/linecall
cp -R "$project/example" readme/
grep '^    out/linecall ' "$project/README.md" > commands
(cd readme && sh -e ../commands) > printed
awk '/^```/ { inside = !inside; next } inside' "$project/README.md" | diff - printed

expect_exit 0 "$PROGRAM" call readme/left.json readme/example/left-track.csv \
  readme/right.json readme/example/right-track.csv --lines doubles --pixel-error 0.5
expect_text out 'TOO CLOSE to call (margin +6.7 mm)'

expect_exit 0 "$PROGRAM" marks
mv out marks.csv
expect_exit 1 "$PROGRAM" calibrate marks.csv --width 1920 --height 1080
expect_text err 'at least 6 marks'

expect_exit 0 "$PROGRAM" --help
expect_text out usage
