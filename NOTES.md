# Notes

## Rules that must always hold
1. A ball that touches the line with any part of itself counts as in.
2. A ball is called in or out only when the whole ellipse is on that side. Any other call is
   flagged as too close, and its ellipse is given.
3. No call uses two frames whose times differ by more than the sync tolerance, once the clock offset
   is taken off B's, whatever the clock error. The search for an offset isn't bound by that, and gives
   a call nothing but the offset and its "give or take".
4. The ellipse is honest: it holds the true bounce as often as it says, counting the error in the
   calibration as well as in the pixels. That goes for `--clock-offset auto` too.
5. There's no call without a bounce. A volley, or frames that don't show the ball landing, get none.
6. No bounce between the tracks' first and last rows is passed over in silence, within the limits that
   README.md gives. One that can't be called, or wasn't seen, gets `NO CALL`. With `--at`, that goes
   for each one that may have been within half a second of the time. A later bounce never hides an
   earlier call or `NO CALL`.
7. With the default clock error, clocks 1 ms apart or two shutters that roll alike over 8 ms make
   the ellipse miss about 2 times in 100 at worst, wherever the cameras stand.
8. `check` says `IN PLACE` only when the marks are within 2.5 times the pixel error of where the
   saved camera expects them, as a root mean square and before rounding.
9. A found offset is honest: 99 times in 100, the true one is within 3 times its "give or take".
   That needn't allow for rolling shutters.
10. An offset is never guessed. There's none if no offset fits, if clearly different ones fit about
    equally well, if the tracks can't give it to 10 ms, or if the clocks plainly drift or jump,
    which is by more than 3 ms.
11. A call with a clock offset is exactly that of a track B that was rewritten by hand.
12. Whatever is shown with `--at` reads exactly as it does without it.

## Other rules

### The court and the files
- The court is a regulation one, with 50 mm centre lines. It's taken to be flat, and painted to size.
- The ball's footprint is a disc, centred where it first touches down.
- A line that's chosen by itself runs on without end. Two areas are refused, and so are lines that
  leave no room between them.
- A serve that bounces on the server's side is out, measured from the ground under the net.
- Rows may be in any order. Columns are found by name, in any order or case. Other columns and empty
  rows are ignored. Two rows with pixels at the same time, or a pixel outside the picture, are invalid.
- Timestamps are rounded to the microsecond. Frames that differ by exactly the tolerance are paired.
- Marks or frames that scatter by more than `--pixel-error` widen the ellipse or the "give or take" to
  match, and the ellipse by more if there are few frames. Beyond three times that, `calibrate` and
  `call` refuse them, but `sync` doesn't.

### Cameras
- Calibration assumes an ordinary lens: its centre is within about 2% of the width from the picture's
  middle, and it isn't a fisheye.
- A camera file has the position (metres), pan, tilt and roll (degrees), the focal length and centre
  (pixels), two terms of radial distortion, and the covariance of those 11 numbers in that order.
- `calibrate` replaces the file that `--out` names, unless that's the marks file.
- `check` exits with 2 for fewer than 4 marks, or for any that would be behind the camera, and names
  the first of those in the file.

### Turns
- A pair whose rays miss by far more than those of the 5 pairs on either side is ignored as a stray. A
  stray whose rays happen to meet can still add a `NO CALL` or a "not a bounce".
- A turn is where the ball's fall turns upward, is sharply checked at the ground, or ends with the
  track. It counts only if the ball was seen within 0.5 m of the ground, or was moving fast enough to
  have landed between two pairs.
- A turn is "not a bounce" if the paths down and up meet clear of the ground. That's listed only within
  0.5 m of the ground, and it neither counts as a bounce nor spoils the exit code.
- Any other turn gets `NO CALL` unless the frames show all of these:
  - The ball was clear of the ground in 2 pairs beforehand, so it wasn't rolling.
  - The paths down and up pass through the same place. A touch that moves the ball by a few centimetres
    can't be seen, and the ball is then called near where it was heading.
  - Its velocity along the ground changed by at most half its speed, plus 6 m/s for spin. So a half
    volley is called only if 2 pairs show the ball rising before the racket meets it.
- A bounce's place comes from at most 64 pairs in the 0.2 s before it. Strays, and pairs from before a
  racket's hit, are left out. So are those from before the net, if the ball crossed it below 1.15 m
  and 4 pairs remain.

### Gaps, and what's listed
- A gap is over 50 ms between pairs, or between a pair and the first or last row of either track. Pairs
  whose rays pass far apart, or in which a camera holds exactly one pixel for 30 ms, are part of it.
- A gap gets `NO CALL` if the ball could have fallen to the ground in it, or risen from there, unless it
  had room to fall and is still in the same fall afterward. So a hidden stroke often gets one.
- Turns and gaps within 0.2 s of each other are all listed, even a second bounce that can't be called,
  unless one stands for another:
  - A call stands for a turn that its flight runs straight through, for frames that stop just after it,
    and for a short gap that's just after it or that its flight runs across.
  - A turn's `NO CALL` stands for a later turn's, and for a gap of up to about 0.4 s beside it, even one at
    an end of the tracks. Gaps are listed as one.
  - Any other turn stands for a "not a bounce".
- `--at` goes by microseconds, and not by the printed times. It shows a `NO CALL` if any part of a gap
  that it stands for is near. The lines before the first bounce are still about the whole tracks.

### Clocks
- The default clock error is 5 ms for a bounce at which the ball's y, as a share of each picture's
  height, differs by more than 0.4 in the pair where it's lowest. A call allows for rolling shutters in no
  other way. A clock error that's given is used for every bounce.
- `auto` prints its line even if no frames then pair. The offset may be of any size, and its "give or
  take" counts the pixels, the calibrations and the rounding.
- An offset needs both cameras to see the ball fall and rise again, by 0.1 m. The longer the tracks, the
  more of them has to match. There's none if the cameras follow different things for over a third of the
  time that both see something move. A ball that's still, or would be well under the ground, isn't a match.
- A second offset fits "about equally well" if it matches closely for at least half as long as the best.
- A drift is measured between the start and the end of what both cameras saw, and a jump at any one
  moment. Either counts only if it's also far beyond the errors.
- With rolling shutters that the tracks plainly show, the offset is between the times of the top rows.
- A `--clock-offset` that puts the time of one of B's pixels beyond about 36,000 years exits with 2.
