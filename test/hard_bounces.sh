#!/bin/sh
# Has the built program, $PROGRAM, call bounces that are easy to lose or to get wrong.
set -eu
example=$(dirname "$0")/../example
clips=$(dirname "$0")/clips

for side in left right; do
  "$PROGRAM" calibrate "$example/$side-marks.csv" --width 1920 --height 1080 --pixel-error 0.5 -o $side.json 2> /dev/null
done

on_clip() {
  "$PROGRAM" call left.json "$clips/$1-left.csv" right.json "$clips/$1-right.csv" --lines singles
}

# Checks a command's exit code, and that it prints just what's on standard input.
exits() {
  expected_code=$1 code=0
  shift
  "$@" > out 2> err || code=$?
  diff - out
  [ $code = "$expected_code" ] || { echo "$*: expected exit code $expected_code, but got $code: $(cat err)"; exit 1; }
  [ $code = 0 ] || echo "linecall: a bounce couldn't be called" | diff - err
}

# These land about 300 mm out, are stopped by a racket, and drop inside the court.
exits 1 on_clip blocked-slow <<'END'
Paired 16 of camera A's 16 frames and camera B's 16.

At 0.317 s: NO CALL
  The ball may have come off a racket or the net, without touching the ground.

At 0.523 s: IN by 276.4 mm
  Line:     near-baseline
  Bounce:   x = 2080.7 mm, y = -11642.1 mm, from 5 pairs of frames
  Ellipse:  ±136.1 mm by ±55.8 mm, long axis at 88.2° (99% confidence)
END

exits 1 on_clip blocked <<'END'
Paired 30 of camera A's 30 frames and camera B's 30.

At 0.200 s: NO CALL
  The ball may have come off a racket or the net, without touching the ground.

At 0.380 s: IN by 238.0 mm
  Line:     near-baseline
  Bounce:   x = 1021.7 mm, y = -11680.5 mm, from 9 pairs of frames
  Ellipse:  ±196.5 mm by ±42.3 mm, long axis at 89.5° (99% confidence)
END
