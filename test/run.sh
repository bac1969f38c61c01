#!/bin/sh
# Tests the output and exit codes of the built program, $PROGRAM. It runs in an empty folder.
set -eu

# Runs a command, saves what it prints in the files out and err, and checks its exit code.
expect_exit() {
  expected_code=$1
  shift
  code=0
  "$@" > out 2> err || code=$?
  if [ "$code" != "$expected_code" ]; then
    echo "$*: expected exit code $expected_code, but got $code: $(cat err)"
    exit 1
  fi
}

expect_text() {
  grep -qF -- "$2" "$1" || { echo "expected '$2' in $1, but got: $(cat "$1")"; exit 1; }
}

# The README's example, as it's written. The ball really landed at x = 4210 mm, y = -11910 mm.
project=$(dirname "$0")/..
mkdir -p readme/out
ln -s "$PROGRAM" readme/out/linecall
cp -R "$project/example" readme/
grep '^    out/linecall ' "$project/README.md" > commands
(cd readme && sh -e ../commands) > printed
awk '/^```/ { inside = !inside; next } inside' "$project/README.md" | diff - printed

call_example() {
  expect_exit 0 "$PROGRAM" call readme/left.json readme/example/left-track.csv \
    readme/right.json readme/example/right-track.csv --pixel-error 0.5 "$@"
}

call_example --lines doubles
expect_text out 'TOO CLOSE to call (margin +22.3 mm)'

call_example --lines doubles --clock-error 0ms
expect_text out 'TOO CLOSE to call (margin +6.7 mm)'

call_example --lines singles --clock-error 0ms
diff - out <<'END'
Paired 48 of camera A's 48 frames and camera B's 48.

At 12.300 s: OUT by 72.1 mm
  Line:     near-baseline, at its corner with right-singles
  Bounce:   x = 4217.1 mm, y = -11911.8 mm, from 24 pairs of frames
  Ellipse:  ±56.7 mm by ±10.9 mm, long axis at -78.2° (99% confidence)
END

# Lost output has its own code, whether the camera has moved or not.
for camera in left right; do
  expect_exit 3 sh -c '"$@" > /dev/full' - "$PROGRAM" check readme/$camera.json readme/example/left-marks.csv
done

expect_exit 0 "$PROGRAM" marks
mv out marks.csv
expect_exit 1 "$PROGRAM" calibrate marks.csv --width 1920 --height 1080
expect_text err 'at least 6 marks'

expect_exit 0 "$PROGRAM" --help
expect_text out usage
