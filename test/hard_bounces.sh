#!/bin/sh
# Has the built program, $PROGRAM, call bounces that are easy to lose or to get wrong.
. "$(dirname "$0")/helpers.sh"
calibrate_cameras

uncalled="linecall: a bounce couldn't be called"

# These land about 300 mm out, are stopped by a racket, and drop inside the court.
expect 1 "$uncalled" on_clip call blocked-slow --lines singles <<'END'
Paired 16 of camera A's 16 frames and camera B's 16.

At 0.317 s: NO CALL
  The ball may have come off a racket or the net, without touching the ground.

At 0.523 s: IN by 276.4 mm
  Line:     near-baseline
  Bounce:   x = 2080.7 mm, y = -11642.1 mm, from 5 pairs of frames
  Ellipse:  ±136.1 mm by ±55.8 mm, long axis at 88.2° (99% confidence)
END

expect 1 "$uncalled" on_clip call blocked --lines singles <<'END'
Paired 30 of camera A's 30 frames and camera B's 30.

At 0.200 s: NO CALL
  The ball may have come off a racket or the net, without touching the ground.

At 0.380 s: IN by 238.0 mm
  Line:     near-baseline
  Bounce:   x = 1021.7 mm, y = -11680.5 mm, from 9 pairs of frames
  Ellipse:  ±196.5 mm by ±42.3 mm, long axis at 89.5° (99% confidence)
END

# Prints a track with its pixels left blank in the rows whose time, $1, meets a condition.
blanked() {
  awk -F, -v OFS=, "NR > 1 && $2 { \$2 = \$3 = \"\" } 1" "$1"
}

# Both cameras miss the last bounce, which was out.
blanked "$clips/three-bounces-left.csv" '$1 > 3.205' > a.csv
blanked "$clips/three-bounces-right.csv" '$1 > 3.205' > b.csv
expect 1 "$uncalled" on_tracks call a.csv b.csv --lines singles <<'END'
Paired 305 of camera A's 305 frames and camera B's 307.

At 0.501 s: IN by 1895.5 mm
  Line:     right-singles
  Bounce:   x = 2253.0 mm, y = -5813.4 mm, from 20 pairs of frames
  Ellipse:  ±200.0 mm by ±28.9 mm, long axis at -77.3° (99% confidence)

At 1.832 s: IN by 2829.5 mm
  Line:     right-singles
  Bounce:   x = 1319.0 mm, y = 8095.3 mm, from 20 pairs of frames
  Ellipse:  ±96.3 mm by ±36.8 mm, long axis at -88.3° (99% confidence)

At 3.530 s: NO CALL
  The ball may have bounced between 3.200 s and 3.860 s, when no pair of frames shows it.
END

# Both miss the serve.
blanked "$example/left-point.csv" '$1 < 0.505' > a.csv
blanked "$example/right-point-own-clock.csv" '$1 < 41.755' > b.csv
expect 1 "$uncalled" on_tracks call a.csv b.csv --lines near-deuce --clock-offset 41.25s --at 0.4s <<'END'
Paired 205 of camera A's 262 frames and camera B's 248.

At 0.325 s: NO CALL
  The ball may have bounced between 0.140 s and 0.510 s, when no pair of frames shows it.
END

# Both shutters roll over 8 ms, and the ball was really 23 mm out.
from_opposite_ends() {
  ends=$clips/opposite-ends
  "$PROGRAM" call "$ends-a.json" "$ends-a.csv" "$ends-b.json" "$ends-b.csv" --lines singles --pixel-error 0.5 "$@"
}

expect 0 '' from_opposite_ends <<'END'
Paired 69 of camera A's 69 frames and camera B's 69.

At 0.239 s: TOO CLOSE to call (margin +215.8 mm)
  Line:     near-baseline
  Bounce:   x = 1318.7 mm, y = -11702.7 mm, from 44 pairs of frames
  Ellipse:  ±295.5 mm by ±10.4 mm, long axis at 84.2° (99% confidence)
END

expect 0 '' from_opposite_ends --clock-error 4ms <<'END'
Paired 69 of camera A's 69 frames and camera B's 69.

At 0.239 s: TOO CLOSE to call (margin +215.8 mm)
  Line:     near-baseline
  Bounce:   x = 1318.7 mm, y = -11702.7 mm, from 44 pairs of frames
  Ellipse:  ±246.2 mm by ±10.4 mm, long axis at 84.3° (99% confidence)
END

# Camera B loses the ball at the racket, and camera A sees it land at 0.55 s.
expect 1 "$uncalled" on_clip call volley --lines singles <<'END'
Paired 3 of camera A's 12 frames and camera B's 3.

At 0.460 s: NO CALL
  The ball may have bounced between 0.280 s and 0.640 s, when no pair of frames shows it.
END

# Camera B misses two frames, and the ball is over 0.5 m up in the pairs on either side.
expect 0 '' on_clip call smash --lines singles <<'END'
Paired 10 of camera A's 12 frames and camera B's 10.

At 0.300 s: IN by 2147.2 mm
  Line:     right-singles
  Bounce:   x = 2001.3 mm, y = -3010.1 mm, from 5 pairs of frames
  Ellipse:  ±154.4 mm by ±62.0 mm, long axis at -89.9° (99% confidence)
END

# Camera B picks up a distant ball just 2 frames before it lands, which is too few to show a fall.
expect 1 "$uncalled" on_clip call picked-up-late --lines singles <<'END'
Paired 7 of camera A's 12 frames and camera B's 7.

At 0.310 s: NO CALL
  It takes 4 good pairs of frames in the 200ms before a bounce.
END

expect 1 'linecall: found no bounce*' on_clip call low-volley --lines singles <<'END'
Paired 20 of camera A's 20 frames and camera B's 20.

At 0.200 s: not a bounce
  The ball turned upward above the ground, as it does off a racket.
END

# The last pair is at 12.442267 s, and the ball is rising. A blank row makes a gap at the end.
filmed_until() {
  { cat "$example/right-track.csv"; echo "$1,,"; } > b.csv
  on_tracks call "$example/left-track.csv" b.csv --lines singles --pixel-error 0.5
}

expect 0 '' filmed_until 12.642267 <<'END'
Paired 48 of camera A's 48 frames and camera B's 48.

At 12.300 s: OUT by 63.0 mm
  Line:     near-baseline, at its corner with right-singles
  Bounce:   x = 4210.8 mm, y = -11896.2 mm, from 23 pairs of frames
  Ellipse:  ±175.2 mm by ±14.1 mm, long axis at -75.8° (99% confidence)
END

expect 1 "$uncalled" filmed_until 12.642268 <<'END'
Paired 48 of camera A's 48 frames and camera B's 48.

At 12.300 s: OUT by 63.0 mm
  Line:     near-baseline, at its corner with right-singles
  Bounce:   x = 4210.8 mm, y = -11896.2 mm, from 23 pairs of frames
  Ellipse:  ±175.2 mm by ±14.1 mm, long axis at -75.8° (99% confidence)

At 12.542 s: NO CALL
  The ball may have bounced between 12.442 s and 12.642 s, when no pair of frames shows it.
END
