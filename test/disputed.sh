#!/bin/sh
# Has the built program, $PROGRAM, pick one bounce out of whole points from the example's cameras.
. "$(dirname "$0")/helpers.sh"
calibrate_cameras

own_clock=$example/right-point-own-clock.csv
awk -F, -v OFS=, 'NR > 1 { $1 = sprintf("%.4f", $1 - 41.25) } 1' "$own_clock" > same-clock.csv

call_point() { on_tracks call "$example/left-point.csv" "$@" --pixel-error 0.5; }
call_clip() { on_clip call "$@" --lines singles --pixel-error 0.5; }

expect 0 '' call_clip three-bounces --at 3.2s <<'END'
Paired 364 of camera A's 364 frames and camera B's 373.

At 3.299 s: OUT by 161.3 mm
  Line:     near-baseline
  Bounce:   x = 1217.6 mm, y = -12079.8 mm, from 20 pairs of frames
  Ellipse:  ±48.2 mm by ±21.2 mm, long axis at -76.3° (99% confidence)
END

expect 0 '' call_clip three-bounces --at 998ms <<'END'
Paired 364 of camera A's 364 frames and camera B's 373.

At 0.501 s: IN by 1895.3 mm
  Line:     right-singles
  Bounce:   x = 2253.2 mm, y = -5813.1 mm, from 20 pairs of frames
  Ellipse:  ±172.5 mm by ±18.6 mm, long axis at -75.5° (99% confidence)
END

expect 1 'linecall: found no bounce near 2.335 s' call_clip three-bounces --at 2.335s <<'END'
Paired 364 of camera A's 364 frames and camera B's 373.
END

expect 2 'linecall: --at *' call_clip three-bounces --at 3.2 < /dev/null

# The next bounce of this point was hidden, so without --at it exits with 1.
expect 0 '' call_point same-clock.csv --lines near-deuce --at 0.4s <<'END'
Paired 240 of camera A's 297 frames and camera B's 285.

At 0.501 s: TOO CLOSE to call (margin +165.5 mm)
  Line:     near-service
  Bounce:   x = 2572.0 mm, y = -6268.0 mm, from 20 pairs of frames
  Ellipse:  ±192.3 mm by ±17.6 mm, long axis at -75.8° (99% confidence)
END

expect 0 '' call_point "$own_clock" --lines near-deuce --clock-offset auto --at 0.4s <<'END'
Camera B's clock is 41.250 s ahead of camera A's, give or take 1 ms.
Paired 240 of camera A's 297 frames and camera B's 285.

At 0.501 s: TOO CLOSE to call (margin +165.5 mm)
  Line:     near-service
  Bounce:   x = 2572.0 mm, y = -6268.0 mm, from 20 pairs of frames
  Ellipse:  ±192.3 mm by ±17.6 mm, long axis at -75.8° (99% confidence)
END

expect 0 '' call_point "$own_clock" --lines singles --clock-offset auto --at 3.9s <<'END'
Camera B's clock is 41.250 s ahead of camera A's, give or take 1 ms.
Paired 240 of camera A's 297 frames and camera B's 285.

At 3.633 s: IN by 64.6 mm
  Line:     near-baseline
  Bounce:   x = -302.2 mm, y = -11853.9 mm, from 20 pairs of frames
  Ellipse:  ±50.1 mm by ±17.3 mm, long axis at 66.1° (99% confidence)
END

# Two of the dead ball's hops are near. The last one, which gets NO CALL, isn't.
expect 0 '' call_clip hops --at 0.7s <<'END'
Paired 175 of camera A's 175 frames and camera B's 175.

At 0.296 s: IN by 787.5 mm
  Line:     right-singles
  Bounce:   x = 3361.0 mm, y = -6436.6 mm, from 20 pairs of frames
  Ellipse:  ±31.9 mm by ±12.6 mm, long axis at -87.7° (99% confidence)

At 0.955 s: IN by 550.8 mm
  Line:     right-singles
  Bounce:   x = 3597.7 mm, y = -7815.8 mm, from 19 pairs of frames
  Ellipse:  ±33.5 mm by ±15.1 mm, long axis at -86.9° (99% confidence)
END
