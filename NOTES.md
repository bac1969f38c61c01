# Notes

## Rules that must always hold
1. A ball that touches the line with any part of itself counts as in.
2. A ball is called in or out only when the whole ellipse is on that side. Any other call is
   flagged as too close, and its ellipse is given.
3. No call uses two frames whose times differ by more than the sync tolerance, once the clock offset
   is taken off B's, whatever the clock error. The search for an offset isn't bound by that, and gives
   a call nothing but the offset and its "give or take".
4. The ellipse is honest: it holds the true bounce as often as it says, counting the error in the
   calibration as well as in the pixels. That goes for `--clock-offset auto` too.
5. There's no call without a bounce. A volley, or frames that don't show the ball landing, get none.
6. No bounce between the tracks' first and last rows is passed over in silence, within the limits that
   README.md gives. One that can't be called, or wasn't seen, gets `NO CALL`. With `--at`, that goes
   for each one that may have been within half a second of the time. A later bounce never hides an
   earlier call or `NO CALL`.
7. With the default clock error, clocks 1 ms apart or two shutters that roll alike over 8 ms make
   the ellipse miss about 2 times in 100 at worst, wherever the cameras stand.
8. `check` says `IN PLACE` only when the marks are within 2.5 times the pixel error of where the
   saved camera expects them, as a root mean square and before rounding.
9. A found offset is honest: 99 times in 100, the true one is within 3 times its "give or take".
   That needn't allow for rolling shutters.
10. An offset is never guessed. There's none if no offset fits, if clearly different ones fit about
    equally well, if the tracks can't give it to 10 ms, or if the clocks plainly drift or jump,
    which is by more than 3 ms.
11. A call with a clock offset is exactly that of a track B that was rewritten by hand.
12. Whatever is shown with `--at` reads exactly as it does without it.

## Other rules
- The court is a regulation tennis court, with 50 mm centre lines.
- The ball's footprint is a disc as wide as the ball (33.5 mm in radius, by default), centred where
  it first touches down. Skid isn't counted: a ball that lands outside and skids onto the line is out.
- The sync tolerance is 5 ms by default, and the clock error is 2 ms. A rolling shutter isn't
  modelled, and is allowed for only as part of the clock error.
- The ball's y at a bounce, which can raise the default clock error to 5 ms, is taken from the pair of
  frames in which the ball is lowest.
- The ellipse is drawn to hold the true bounce 99 times in 100.
- Without `--at`, every bounce that's found is called, each with its time.
- `--at` leaves out what's more than half a second from its time, going by microseconds and not by the
  printed times. The exit code goes by what's shown. Its time needs a unit, even if it's 0.
- `--at` shows a gap's `NO CALL` if any part of the gap is near, even if it's listed at a time that's
  further off. That includes a `NO CALL` that stands for a short gap beside it, which isn't listed.
- `--at` shows a "not a bounce" that's near. If there's no bounce near, it still exits with 1.
- A tracker must not fill in frames that it missed.
- A ball that's touched just before it lands gets `NO CALL` if its path clearly changes. A change of a
  few centimetres can't be seen, and the ball is called near where it was heading.
- A turn at the ground that could be off a racket gets `NO CALL`, half volleys included.
- Timestamps are rounded to the microsecond before they're compared. Frames that differ by exactly
  the tolerance are paired.
- A track's rows may be in any order, and one whose x and y are blank only counts as time that was
  filmed. Two rows with pixels at the same time, or a pixel outside the picture, make the file invalid.
- Columns are found by name, in any order or case, and others are ignored. So are empty rows.
- A line that's chosen by itself runs on without end. Two areas are refused, and so are lines that
  leave no room between them.
- A serve that bounces on the server's side is out, measured from the ground under the net.
- A bounce's place comes from at most 64 pairs of frames in the 0.2 s before it. Stray frames, and
  those from before a racket's hit, are left out. So are those from before the net, if the ball
  crossed it below 1.15 m and 4 pairs remain.
- A pair whose rays miss by far more than those of the 5 pairs on either side is ignored, as a frame
  in which a camera saw something else. A stray whose rays happen to meet can still add a `NO CALL`
  or a "not a bounce".
- A turn upward is reported only if the ball was seen within 0.5 m of the ground, or was moving fast
  enough to have landed between two pairs. One that's in the air, and that low, is listed as "not a
  bounce", and doesn't affect the exit code. But it gets `NO CALL` unless the paths down and up meet
  clear of the ground. A track that ends while the ball is falling below 0.5 m gets `NO CALL` there.
- A gap of more than 50 ms between pairs gets `NO CALL` if the ball could have fallen to the ground
  in it, or risen from there, unless it had room to fall and is still in the same fall afterward. A
  hidden stroke often gets one too. Gaps within 0.2 s of each other are listed as one. A short one
  isn't listed if it's just after a call, or if a called bounce's flight runs across it.
- A turn's `NO CALL` stands for a gap of up to about 0.4 s beside it, even one at an end of the tracks.
- Pairs whose rays pass far apart, or in which a camera gives exactly the same pixel for 30 ms or
  more, count as part of a gap.
- A turn at the ground gets `NO CALL` unless the frames show that the ball's velocity along the ground
  changed by no more than a court can change it: half its speed, plus 6 m/s for spin. So a half volley
  is called only if 2 pairs of frames show the ball rising before the racket meets it.
- A bounce gets `NO CALL` unless the paths down and up pass through the same place, as they don't if
  the ball was touched just before it landed.
- A ball gets `NO CALL` unless 2 pairs of frames show it clear of the ground beforehand, since it may
  have been rolling.
- A fall that's sharply checked at the ground counts as a turn, even if the ball never clearly rises.
- Two turns within 0.2 s are both listed, so a second bounce that can't be called gets `NO CALL` even
  after a call. There are four exceptions. One that a called bounce's flight runs straight through is
  a stray frame. One `NO CALL`, the earlier, stands for two. A "not a bounce" gives way to anything
  else. And frames that stop within 0.2 s after a call add no `NO CALL`.
- Marks or frames that scatter by more than `--pixel-error` widen the ellipse to match, and by
  more if there are few frames. If the fit shows more than three times that, they're refused.
- Calibration assumes an ordinary lens: its centre is within about 2% of the width from the picture's
  middle, and it isn't a fisheye. The court is taken to be flat, and painted to size.
- `calibrate` replaces the file that `--out` names, unless that's the marks file.
- `check` takes any 4 or more marks, and refuses one that would be behind the camera. If several
  would be, it names the first in the file. Marks that are exactly at the limit are `IN PLACE`.
- `check` writes no file, and `call` doesn't require it.
- `--clock-offset auto` calls with the offset as it's printed. Its clock error is the printed "give or
  take" or the one it would otherwise use, whichever is larger. Its line is printed even if no frames
  then pair.
- An offset needs both cameras to see the ball fall and rise again, by 0.1 m. So a single flight gets
  none, since another could look the same. The longer the tracks, the more of them has to match.
- There's no offset if the cameras follow different things for over a third of the time that both see
  something move. A ball that's still, or would be well under the ground, doesn't count as a match.
- A drift is measured between the start and the end of what both cameras saw, and a jump at any one
  moment. Either counts only if it's also far beyond the errors.
- A second offset fits "about equally well" if it matches closely for at least half as long as the best.
- Frames that scatter by more than `--pixel-error` widen the "give or take". `sync` doesn't refuse
  them at three times that, as `call` does.
- With rolling shutters that the tracks plainly show, the offset is between the times of the top rows.
- A `--clock-offset` that puts the time of one of B's pixels beyond about 36,000 years exits with 2.
