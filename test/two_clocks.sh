#!/bin/sh
# Tries the built program, $PROGRAM, on tracks from the example's cameras that share no clock.
. "$(dirname "$0")/helpers.sh"
calibrate_cameras

on_example() {
  command=$1
  shift
  on_tracks "$command" "$example/left-track.csv" "$example/right-track-own-clock.csv" --pixel-error 0.5 "$@"
}

expect 0 '' on_example sync <<'END'
Camera B's clock is 0.250 s behind camera A's, give or take 1 ms.
END

expect 0 '' on_example call --lines singles --clock-offset auto <<'END'
Camera B's clock is 0.250 s behind camera A's, give or take 1 ms.
Paired 48 of camera A's 48 frames and camera B's 48.

At 12.300 s: OUT by 63.0 mm
  Line:     near-baseline, at its corner with right-singles
  Bounce:   x = 4210.8 mm, y = -11896.2 mm, from 23 pairs of frames
  Ellipse:  ±175.2 mm by ±14.1 mm, long axis at -75.8° (99% confidence)
END

expect 0 '' on_example call --lines singles --clock-offset -250ms <<'END'
Paired 48 of camera A's 48 frames and camera B's 48.

At 12.300 s: OUT by 63.0 mm
  Line:     near-baseline, at its corner with right-singles
  Bounce:   x = 4210.8 mm, y = -11896.2 mm, from 23 pairs of frames
  Ellipse:  ±175.2 mm by ±14.1 mm, long axis at -75.8° (99% confidence)
END

expect 1 'linecall: *the nearest are 3.1 ms apart*--clock-offset auto*' \
  on_tracks call "$example/left-track.csv" "$example/right-track.csv" \
  --lines singles --sync-tolerance 2ms --clock-offset 4.25ms < /dev/null

expect 0 '' on_clip sync point <<'END'
Camera B's clock is 1.234 s ahead of camera A's, give or take 1 ms.
END

expect 0 '' on_clip sync wall-clock --pixel-error 0.5 <<'END'
Camera B's clock is 1799330000.317 s behind camera A's, give or take 1 ms.
END

expect 0 '' on_clip call fast-point --lines singles --pixel-error 0.5 --clock-offset auto --clock-error 0ms <<'END'
Camera B's clock is 7.089 s ahead of camera A's, give or take 1 ms.
Paired 413 of camera A's 413 frames and camera B's 414.

At 0.501 s: IN by 1895.6 mm
  Line:     right-singles
  Bounce:   x = 2252.9 mm, y = -5814.5 mm, from 24 pairs of frames
  Ellipse:  ±103.5 mm by ±15.9 mm, long axis at -77.8° (99% confidence)

At 1.832 s: IN by 2829.5 mm
  Line:     right-singles
  Bounce:   x = 1319.0 mm, y = 8094.3 mm, from 24 pairs of frames
  Ellipse:  ±54.0 mm by ±20.3 mm, long axis at 87.7° (99% confidence)

At 3.299 s: OUT by 161.6 mm
  Line:     near-baseline
  Bounce:   x = 1218.0 mm, y = -12080.1 mm, from 24 pairs of frames
  Ellipse:  ±40.1 mm by ±15.0 mm, long axis at -84.7° (99% confidence)
END

other=$clips/other-cameras
expect 0 '' "$PROGRAM" call "$other-a.json" "$other-a.csv" "$other-b.json" "$other-b.csv" \
  --lines singles --pixel-error 0.5 --clock-offset auto <<'END'
Camera B's clock is 3.500 s ahead of camera A's, give or take 1 ms.
Paired 181 of camera A's 181 frames and camera B's 187.

At 0.502 s: IN by 200.6 mm
  Line:     right-singles
  Bounce:   x = 3947.9 mm, y = -6175.8 mm, from 10 pairs of frames
  Ellipse:  ±200.8 mm by ±46.7 mm, long axis at -89.5° (99% confidence)

At 2.121 s: IN by 1306.2 mm
  Line:     left-singles
  Bounce:   x = -2842.3 mm, y = 9628.5 mm, from 10 pairs of frames
  Ellipse:  ±143.9 mm by ±29.9 mm, long axis at 85.1° (99% confidence)

At 3.594 s: IN by 472.1 mm
  Line:     near-baseline
  Bounce:   x = 344.7 mm, y = -11446.4 mm, from 10 pairs of frames
  Ellipse:  ±339.5 mm by ±25.3 mm, long axis at 87.2° (99% confidence)
END

no_offset='linecall: no clock offset:'
expect 1 "$no_offset none clearly fits*" on_clip call different-points --lines singles --clock-offset auto < /dev/null
expect 1 "$no_offset * fit about equally well*" on_clip sync shot-twice < /dev/null
expect 1 "$no_offset the clocks drift*" on_clip sync drifting --pixel-error 0.5 < /dev/null
