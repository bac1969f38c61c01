# linecall

Settles a tennis line call from two fixed cameras. It pairs their frames, triangulates the ball's
path, finds each bounce, and calls it **in**, **out** or **too close**, with the margin in
millimetres and an ellipse on the ground that holds the true bounce 99 times in 100.

Build it with `stet release -o out/linecall`.

## An example

Calibrate each camera once. Then give it each camera with its track of the ball:

    out/linecall calibrate example/left-marks.csv --width 1920 --height 1080 --pixel-error 0.5 -o left.json
    out/linecall calibrate example/right-marks.csv --width 1920 --height 1080 --pixel-error 0.5 -o right.json
    out/linecall call left.json example/left-track.csv right.json example/right-track.csv --lines singles --pixel-error 0.5

```
Paired 48 of camera A's 48 frames and camera B's 48.

At 12.300 s: OUT by 63.0 mm
  Line:     near-baseline, at its corner with right-singles
  Bounce:   x = 4210.8 mm, y = -11896.2 mm, from 23 pairs of frames
  Ellipse:  ±175.2 mm by ±14.1 mm, long axis at -75.8° (99% confidence)
```

With `--lines doubles`, the same ball is `TOO CLOSE to call (margin +22.3 mm)`. The margin runs from
the edge of the ball's footprint to the outside edge of the line, and is positive for a ball that's
in. A call is in or out only if it would be the same anywhere in the ellipse.

Choose either end as the near one. Seen from there, x runs to the right and y away, from the ground
under the middle of the net. The ellipse's angle runs from x toward y. Pixels count from the top left.

## Calibrating

`linecall marks` prints a CSV file of the court's 16 marks. Fill in the pixel of each one that the
camera sees, and leave the rest blank. A mark is where the **outside edges** of two lines meet, except
that a centre line or centre mark counts by its middle. It takes at least 6, with 2 or more on each
of two lines across the court. More marks, spread over the picture, give a smaller ellipse.

The camera file has the position (metres), pan, tilt and roll (degrees), the focal length and centre
(pixels), two terms of radial distortion, and the covariance of those 11 numbers in that order.

## Checking that the cameras haven't moved

**Check both cameras before you rely on a call.** A camera that has been knocked gives confident
wrong calls, and `call` seldom notices. For each camera, fill in a new marks file from a picture
taken around the time of the disputed rally:

    linecall check left.json left-marks-now.csv --pixel-error 0.5

It prints one line, such as one of these:

    IN PLACE: 14 marks are 0.52 px from where the camera expects them (root mean square).
    MOVED: 4 marks are 7.41 px from where the camera expects them (root mean square).

The camera has moved if that figure is more than 2.5 times `--pixel-error`, which is 1 by default.
If so, calibrate it again. Any 4 or more marks will do, but more are surer, and they should be spread
over the picture. A camera that hadn't moved got `MOVED` about 3 times in 100 with 4 marks, and under
1 in 100 with all that it saw.

`check` can miss a small turn. These figures are from simulation, with a focal length of about 1,500
pixels. A wider lens or a larger pixel error hides a larger turn, in proportion.

| `--pixel-error` | A pan or tilt that it misses half the time or more | One that it nearly always finds |
|-|-|-|
| 0.5 | 0.03° | 0.07° |
| 1 | 0.06° | 0.13° |

A roll about the lens's axis has to be about 4 times as large to be found. After a turn that `check`
missed, the ellipse missed up to about 4 times in 100.

## From two clocks

Two cameras seldom share a clock, but the ball's flight gives the offset between them. Calibrate them
as above. Then **check both cameras first**, since a knocked one skews the offset:

    linecall check left.json left-marks-now.csv --pixel-error 0.5
    linecall check right.json right-marks-now.csv --pixel-error 0.5

Leave each track's times as its camera gave them, and call with `--clock-offset auto`:

    out/linecall call left.json example/left-track.csv right.json example/right-track-own-clock.csv --lines singles --pixel-error 0.5 --clock-offset auto

```
Camera B's clock is 0.250 s behind camera A's, give or take 1 ms.
Paired 48 of camera A's 48 frames and camera B's 48.

At 12.300 s: OUT by 63.0 mm
  Line:     near-baseline, at its corner with right-singles
  Bounce:   x = 4210.8 mm, y = -11896.2 mm, from 23 pairs of frames
  Ellipse:  ±175.2 mm by ±14.1 mm, long axis at -75.8° (99% confidence)
```

Times are on camera A's clock. The call allows for the "give or take", or for the clock error if that's
larger. `sync` prints just the first line, which you can pass on as `--clock-offset -250ms`:

    out/linecall sync left.json example/left-track.csv right.json example/right-track-own-clock.csv --pixel-error 0.5

```
Camera B's clock is 0.250 s behind camera A's, give or take 1 ms.
```

"Give or take" is a standard deviation that counts the pixels, the calibrations and the rounding. The
offset may be of any size, and the cameras may differ in frame rate and in when they start and stop.
Both have to see the ball come down and go up again, and a whole point is better than one bounce. Two
minutes at 240 frames a second take about a second.

There's `no clock offset` if none clearly fits, if clearly different ones fit about equally well, if
the tracks can't give it to 10 ms, or if the clocks plainly drift or jump.

### Its limits

These figures are from simulation, at 60 frames a second with a pixel error of 0.5.

**Drift.** A change of up to 3 ms over the time that both cameras saw goes unnoticed, and so can a
larger one if the tracks are short or poor.

| If | Then |
|-|-|
| 59.94 frames a second is taken for 60, which is 1 ms a second | it's noticed in half of the points of 4 s, and nearly always by 8 s. Where it wasn't, the ellipse still missed under 1% |
| the clocks drift by 5 ms over a clip of half a second | it's hardly ever noticed |
| a clock jumps in the middle of a point | 4 ms is noticed 9 times in 10, and 8 ms or more nearly always |
| a clock jumps within a second of either end | 17 to 100 ms is missed up to about a third of the time, and a far smaller or larger jump more often. The offset is then right for the rest, and wrong for that end |

**Layouts.** The offset comes from how fast the ball swings around the line that joins the two cameras.
A ball that flies along that line, or straight away from it, says little.

| The cameras are | Clips of one bounce that get an offset | "Give or take" |
|-|-|-|
| behind one baseline, facing each other across the court, or at right angles | 97% or more | 1 ms, or up to 3 ms at the far end |
| both along one side | 94% | up to 2 ms |
| at opposite ends, in line or on a diagonal | 89% | up to 3 ms |
| one above the other | 79% | up to 4 ms |

With a pixel error of 1, those last three rows fall to about 45% to 70%. A whole point nearly always
gets an offset from any of them.

**A clip of one bounce** is easier to fool than a point. A camera that had tilted by 0.15° put the
offset more than 3 times its "give or take" off in 6% of the clips that got one, and at 0.3° they were
refused. Shutters that roll over 8 ms did so in about 3%, though the ellipse held. Up to 1 in 400 clips
of two different shots to the same line were so alike that they got an offset.

## Just the bounce that's in dispute

A whole point gives the best clock offset, but `call` lists all of its bounces. To see one, give `--at`
roughly its time on camera A's clock. **This is the way to judge a serve against its box from a whole
point's tracks,** since the later bounces would be judged against the box too:

    out/linecall call left.json example/left-point.csv right.json example/right-point-own-clock.csv --lines near-deuce --pixel-error 0.5 --clock-offset auto --at 0.4s

```
Camera B's clock is 41.250 s ahead of camera A's, give or take 1 ms.
Paired 240 of camera A's 297 frames and camera B's 285.

At 0.501 s: TOO CLOSE to call (margin +165.5 mm)
  Line:     near-service
  Bounce:   x = 2572.0 mm, y = -6268.0 mm, from 20 pairs of frames
  Ellipse:  ±192.3 mm by ±17.6 mm, long axis at -75.8° (99% confidence)
```

The first two lines are still about the whole tracks. Whatever was more than half a second from that
time is left out, and doesn't affect the exit code. If two bounces are that near, both are shown. If
none is, it exits with 1 and says, for example, `found no bounce near 2.335 s`.

A bounce that was hidden could be anywhere in its gap. So its `NO CALL` is shown if any part of the gap
is that near, even if the time that it's listed at isn't.

## Calling

A track is a CSV file with the columns `time,x,y`: the frame's time in seconds, by that camera's
clock, and the pixel at the ball's centre. Leave the pixel blank where the ball can't be
seen, and don't guess it. It needs 4 pairs of frames in the 0.2 s before a bounce, and 2 in the 0.2
s after, or more for a distant ball. Without `--at`, every bounce in the track is called. If the ball
may have bounced while one camera or both missed it, that time is listed as `NO CALL`.

A blank row is time that was filmed, so a gap at either end runs to the first or last row of either
track. **If it's more than 0.2 s long, it always gets `NO CALL`,** since it could hide a stroke and a
bounce. To avoid a needless one, trim the tracks' ends to the time when both cameras see the ball.

| Option | Default | Meaning |
|-|-|-|
| `--lines` | required | an area, lines or both, with commas between. The ball has to be inside them all |
| `--at` | | show only what's within half a second of this time on camera A's clock. It needs its unit, as in `12.3s`, `998ms` or `-0.2s` |
| `--sync-tolerance` | `5ms` | the most that two paired frames' times may differ by, once they're corrected. Below 100 frames a second, raise it to half a frame |
| `--pixel-error` | `1` | the standard deviation of a pixel's x or y |
| `--clock-offset` | `0s` | how far camera B's clock is ahead of A's, such as `1.234s` or `-250ms`, or `auto` to find it. It's taken off each of B's times before anything else |
| `--clock-error` | `2ms` or `5ms` | the standard deviation of the offset between the two clocks. The default allows for ordinary cameras, whose clocks are a little apart and whose shutters roll. It's `5ms` for a bounce at which the ball's y, as a share of each picture's height, differs by more than 0.4, as it can from opposite ends. One that you give is used for every bounce. `0ms` gives a shorter ellipse, and is for cameras that are locked together and take the whole picture at once |
| `--contact-radius` | `33.5` | the radius of the ball's footprint, in millimetres |

- **Areas:** `singles`, `doubles`, and the service boxes `far-deuce`, `far-ad`, `near-deuce` and `near-ad`.
- **Lines:** `far-baseline`, `near-baseline`, `far-service`, `near-service`, `left-singles`,
  `right-singles`, `left-doubles` and `right-doubles`. A service box's other edges are
  `left-box-centre`, `right-box-centre`, `far-box-net` and `near-box-net`.

The exit code is 0 if every bounce that's shown was judged, even as too close, `check` says `IN PLACE`, or
`sync` found an offset. It's 1 if no frames paired, there was no bounce, one got `NO CALL`, the marks gave no
camera, `check` says `MOVED`, or there's no clock offset. It's 2 for a bad option or file, which for
`check` includes fewer than 4 marks or one that would be behind the camera. It's 3 if output was lost.

## What's proved, and what's tested

Proved, for every input:
- If a call is printed as IN, a ball centred anywhere in the ellipse touches the chosen lines or is
  inside them. If it's OUT, no such ball does. That includes the corners, and is to the micrometre.
- A clear ball isn't called too close. It's in if the whole ellipse is in by a micrometre, and out if
  the whole ellipse is out past any one line by a micrometre.
- The margin is negative exactly when the ball, at the ellipse's centre, misses. Its size is the
  distance from the footprint's edge to the line or corner that decides the call.
- Each call prints the word, the margin with its sign, and the centre of the ellipse that was judged,
  to the nearest 0.1 mm. It's judged by the lines and the footprint that were asked for.
- The report has every bounce and `NO CALL` that was found, unless `--at` leaves it out. A doubtful
  bounce is never printed as a call. Finding them is only tested, so a bounce can still be missing.
- `--at` keeps just what's within half a second of its time, to the microsecond. A `NO CALL` for a gap
  is kept if any part of the gap is that near. Whatever is kept reads as it does without `--at`.
  Which gaps a `NO CALL` stands for is only tested.
- `call` succeeds only if it has printed at least one call, and no `NO CALL`.
- A call uses only pairs of frames whose times are within `--sync-tolerance`, whatever the clock error.
  No frame is in two pairs. If any two frames are in sync, there's at least one pair, but other frames
  that are in sync may go unpaired.
- Exactly the clock offset is taken off one track's times before they're paired.
- With `auto`, there's no call until the offset's line is printed. The call uses that offset.
- A bounce's clock error is `--clock-error` if that's given. If not, it's 5 ms if the ball's rows are
  far apart, and otherwise 2 ms. With `auto`, it's the "give or take" if that's larger. Whether the rows
  are far apart is only tested.
- A gap of more than 0.2 s at either end is always taken to be one that may hide a bounce. That it runs
  to the first or last row, and that a `NO CALL` is then listed for it, is only tested.
- `sync` prints only the line for an offset that was found, succeeds only if it has, and writes no
  file. No offset has a "give or take" of more than 10 ms.
- `check` prints `IN PLACE` only if the root mean square of all the marks' distances, in floating point
  and before rounding, is at most 2.5 times `--pixel-error`. It succeeds only if it has printed that,
  and it writes no file. Any 4 or more marks can be judged, unless one is behind the camera.

The proofs start from the ellipse, and from the options and files as they were read. They don't
cover a run that panics. These are only tested:
- That a run which exits with 1 still prints what it found, such as `NO CALL` or `MOVED`.
- Where a camera expects a mark, whether it's behind the camera, and the numbers that `check` prints.
- That a ball is out, and not too close, when its ellipse only clears a corner. That's to 5
  micrometres, or a thousandth of the ellipse's long half-axis if that's more.
- The printed times and their order, the name of the line, and the ellipse's axes and angle. The axes
  and angle are worked out from the ellipse that was judged, in floating point.
- Reading the files and options, turning `--contact-radius` into micrometres, the lines' places, and
  the exit codes.
- That a pair's frames come unchanged from the tracks, and that two frames in sync are paired if each
  is the other's nearest, with no tie.
- Calibrating, triangulating and finding the bounce.
- Finding the clock offset or refusing to, the numbers in its line, that it's B's track that is
  corrected, and how far apart the nearest two frames are.
- That the true offset is within 3 times its "give or take" 99 times in 100, for simulated clips and
  points from five camera layouts, and that the ellipse still holds the true bounce with `auto`.
- That the ellipse holds the true bounce. The simulated shots have drag, spin and skid. They land at
  both ends and in each service box, some off the net cord, and are seen from four camera layouts at 25
  to 240 frames a second, some with clocks that are off, strays or long gaps. It missed in under 1% of
  them. It hasn't been tried on real footage.
- That with the default clock error, it misses about 2 times in 100 at worst if the clocks are 1 ms
  apart, or both shutters roll alike over 8 ms. The shutters are also tried from opposite ends, and
  from layouts that are drawn at random.
- That there's no call without a bounce, for simulated volleys down to 1 mm above the ground, balls that
  clip or hit the net, and balls that roll.
- That every bounce of a simulated rally gets a call or a `NO CALL`, even if players hide it, frames are
  lost, the cameras drift out of sync or a tracker loses the ball. That holds with an `--at` that's
  0.4 s from the bounce, too.
- That a shot's first bounce is listed if a racket blocks it at once, if it's a smash with a few frames
  missing, or if it's in a gap at either end along with a stroke.

Checked on every call: that the frames fit a smooth flight, that the two cameras' rays meet, that the
ball was seen in the air, and that it comes back up from where it landed, as it would from a court and
not from a racket.

## Where it can be wrong

These figures come from simulations of close shots that were run by hand. They're for the default
clock error, unless a row says otherwise. The ellipse should miss 1% of the time.

| If | Then |
|-|-|
| a camera is turned by 0.1° after it's calibrated, and isn't checked | `call` hardly ever notices, and the ellipse misses 28%. At 0.3°, it misses 82%, and 1 in 6 of the INs and OUTs is wrong |
| the shutters roll over 16 ms or more, or the clocks are 5 ms apart | it misses up to 6% at 16 ms, a third at 30 ms, and 9% for those clocks. `--clock-error 5ms` brought the last two under 1% |
| one camera's shutter rolls over 8 ms from the frame's time, and the other's doesn't roll | it misses up to 8% |
| `--clock-error 0ms` is given, but the clocks are 1 ms apart or the shutters roll over 8 ms | many bounces get `NO CALL`, and it misses 8% to 15% of the rest, or more for serves and cameras that face each other |
| the pixels are two or three times as noisy as `--pixel-error` says | it misses about 2% at 30 frames a second |
| the cameras are calibrated from 6 marks that are twice as noisy as was said | it misses about 3% |
| one frame in 8 is a few pixels off | it misses 2% at 30 frames a second, and about 1 in 4,000 low volleys is called |
| the ball is touched in its last 0.1 s | it may get `NO CALL`. If not, it can be up to about 5 times as far out as the ellipse's edge |
| a racket slowly scoops the ball up within 5 cm of the ground | it's called as a bounce about 3 times in 10 |
| a tracker fills in the frames that it missed around a bounce | the bounce can be listed as "not a bounce". It usually is if both trackers do so |
| `--at` is nearly half a second off, and the bounce gets `NO CALL` | it can be left out, since a `NO CALL`'s time is rough. None was with `--at` 0.4 s off |

### Bounces that can go unlisted

| If | Then |
|-|-|
| a gap at either end is 0.2 s or less | it goes by what the ball was doing, so a bounce is missed if a stroke in the gap sent the ball down, or back. One of 50 ms or less doesn't count as a gap |
| a gap in the middle hides a stroke on each side of a bounce | it's missed if the ball's path on either side couldn't have reached the ground in that time |
| both tracks start in the last 50 ms before a distant bounce | about 1 in 6 is missed, since the frames hardly show a fall |
| a second bounce is within 0.2 s of the first | one `NO CALL` can stand for both. After a call, the second is missed if it's hidden, if the frames stop there, or if it's too slight to see |
| the cameras are only 1 m apart | about half of flat shots to the far end are missed, at 30 frames a second |
| one tracker follows something else for a while, or the cameras are nearly in line with the ball | a bounce is occasionally missed |
