#!/bin/sh
# Tests the output and exit codes of the built program, $PROGRAM, starting with the README's example.
. "$(dirname "$0")/helpers.sh"

# The commands run as they're written, and print just what's shown.
mkdir -p readme/out
ln -s "$PROGRAM" readme/out/linecall
cp -R "$example" readme/
grep '^    out/linecall ' "$project/README.md" > commands
(cd readme && sh -e ../commands) > printed 2>&1
awk '/^```/ { inside = !inside; next } inside' "$project/README.md" | diff - printed

calibrate_cameras

# This ball really landed at x = 4210 mm, y = -11910 mm.
call_example() { on_tracks call "$example/left-track.csv" "$example/right-track.csv" --pixel-error 0.5 "$@"; }

expect 0 '' call_example --lines singles <<'END'
Paired 48 of camera A's 48 frames and camera B's 48.

At 12.300 s: OUT by 63.0 mm
  Line:     near-baseline, at its corner with right-singles
  Bounce:   x = 4210.8 mm, y = -11896.2 mm, from 23 pairs of frames
  Ellipse:  ±175.2 mm by ±14.1 mm, long axis at -75.8° (99% confidence)
END

expect 0 '' call_example --lines doubles <<'END'
Paired 48 of camera A's 48 frames and camera B's 48.

At 12.300 s: TOO CLOSE to call (margin +22.3 mm)
  Line:     near-baseline
  Bounce:   x = 4210.8 mm, y = -11896.2 mm, from 23 pairs of frames
  Ellipse:  ±175.2 mm by ±14.1 mm, long axis at -75.8° (99% confidence)
END

expect 0 '' call_example --lines doubles --clock-error 0ms <<'END'
Paired 48 of camera A's 48 frames and camera B's 48.

At 12.300 s: TOO CLOSE to call (margin +6.7 mm)
  Line:     near-baseline
  Bounce:   x = 4217.1 mm, y = -11911.8 mm, from 24 pairs of frames
  Ellipse:  ±56.7 mm by ±10.9 mm, long axis at -78.2° (99% confidence)
END

expect 0 '' call_example --lines singles --clock-error 0ms <<'END'
Paired 48 of camera A's 48 frames and camera B's 48.

At 12.300 s: OUT by 72.1 mm
  Line:     near-baseline, at its corner with right-singles
  Bounce:   x = 4217.1 mm, y = -11911.8 mm, from 24 pairs of frames
  Ellipse:  ±56.7 mm by ±10.9 mm, long axis at -78.2° (99% confidence)
END

# The rows are in reverse order, the columns are shuffled, and there's a spare column and an empty row.
{
  echo Y,frame,Time,X
  awk -F, -v OFS=, 'NR > 1 { print $3, NR - 2, $1, $2 }' "$example/left-track.csv" | sort -t, -k2nr
  echo ,,,
} > shuffled.csv
expect 0 '' on_tracks call shuffled.csv "$example/right-track.csv" \
  --lines right-singles --contact-radius 20 --pixel-error 0.5 <<'END'
Paired 48 of camera A's 48 frames and camera B's 48.

At 12.300 s: OUT by 75.8 mm
  Line:     right-singles
  Bounce:   x = 4210.8 mm, y = -11896.2 mm, from 23 pairs of frames
  Ellipse:  ±175.2 mm by ±14.1 mm, long axis at -75.8° (99% confidence)
END

expect 2 'linecall: *only one area*' call_example --lines near-deuce,near-ad < /dev/null

# Lost output has its own code, whether the camera has moved or not.
to_full_disk() { "$@" > /dev/full; }
for camera in left right; do
  expect 3 'linecall: *' to_full_disk "$PROGRAM" check $camera.json "$example/left-marks.csv" < /dev/null
done

expect 0 '' "$PROGRAM" marks <<'END'
mark,x,y
far-baseline/centre,,
far-baseline/left-singles,,
far-baseline/right-singles,,
far-baseline/left-doubles,,
far-baseline/right-doubles,,
far-service/centre,,
far-service/left-singles,,
far-service/right-singles,,
near-service/centre,,
near-service/left-singles,,
near-service/right-singles,,
near-baseline/centre,,
near-baseline/left-singles,,
near-baseline/right-singles,,
near-baseline/left-doubles,,
near-baseline/right-doubles,,
END

calibrate_marks() { "$PROGRAM" calibrate marks.csv --width 1920 --height 1080 "$@"; }

"$PROGRAM" marks > marks.csv
expect 1 'linecall: it takes at least 6 marks*' calibrate_marks < /dev/null

sed -e s/left/right/ -e t -e s/right/left/ "$example/left-marks.csv" > marks.csv
expect 1 'linecall: *mirror image*' calibrate_marks --pixel-error 0.5 < /dev/null

"$PROGRAM" --help > help
grep -q usage help
