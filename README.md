# linecall

linecall settles a disputed tennis line call from two fixed cameras. You give it the ball's pixels from
each one, and it calls the bounce **in**, **out** or **too close**. It gives the margin in millimetres,
and an ellipse on the ground that holds the true bounce 99 times in 100. A ball that touches the line
is in, and a call is in or out only if it would be the same anywhere in the ellipse.

It has only been tried on simulated footage, so read its [limits](#limits) before you rely on it.

## From the court's marks to a call

Build it with `stet release -o out/linecall`. The commands below then run as shown, from this folder.

**1. Calibrate each camera once.** `linecall marks` prints a CSV file of the court's 16 marks. Fill in
the pixel of each one that the camera sees, counting from the top left, and leave the rest blank. A
mark is where the **outside edges** of two lines meet, but a centre line or centre mark counts by its
middle. It takes at least 6, with 2 or more on each of two lines across the court, and more are better.

    out/linecall calibrate example/left-marks.csv --width 1920 --height 1080 --pixel-error 0.5 -o left.json
    out/linecall calibrate example/right-marks.csv --width 1920 --height 1080 --pixel-error 0.5 -o right.json

```
The camera is at x = -7.03 m, y = -19.03 m, 6.02 m up, with a focal length of 1455 px.
The marks fit it to 0.52 px (root mean square).
The camera is at x = 7.04 m, y = -19.04 m, 6.04 m up, with a focal length of 1457 px.
The marks fit it to 0.43 px (root mean square).
```

Choose either end as the near one. Seen from there, x runs to the right and y runs away, from the
ground under the middle of the net.

**2. Check that neither camera has moved,** since a knocked one gives confident wrong calls. Fill in 4
or more marks, spread over a picture from around the time of the dispute.

    out/linecall check left.json example/left-marks-now.csv --pixel-error 0.5
    out/linecall check right.json example/right-marks-now.csv --pixel-error 0.5

```
IN PLACE: 14 marks are 0.58 px from where the camera expects them (root mean square).
IN PLACE: 13 marks are 0.53 px from where the camera expects them (root mean square).
```

If that figure is over 2.5 times `--pixel-error`, it says `MOVED`, and you have to calibrate again.

**3. Track the ball.** Each camera's track is a CSV file with the columns `time,x,y`, which are the
seconds by that camera's clock and the pixel at the ball's centre. Where the ball can't be seen, leave
the pixel blank and never guess it. Track the whole point if you can. A blank row is time that was
filmed, so trim both tracks to when both cameras see the ball. A gap of over 0.2 s at either end always
gets `NO CALL`.

**4. Call the bounce.** The first camera is A and the second is B. `--clock-offset auto` finds the offset
between their clocks from the ball's flight, and `--at` picks the bounce by its rough time on A's clock.

    out/linecall call left.json example/left-point.csv right.json example/right-point-own-clock.csv --lines singles --pixel-error 0.5 --clock-offset auto --at 3.6s

```
Camera B's clock is 41.250 s ahead of camera A's, give or take 1 ms.
Paired 240 of camera A's 297 frames and camera B's 285.

At 3.633 s: IN by 64.6 mm
  Line:     near-baseline
  Bounce:   x = -302.2 mm, y = -11853.9 mm, from 20 pairs of frames
  Ellipse:  ±50.1 mm by ±17.3 mm, long axis at 66.1° (99% confidence)
```

The margin runs from the edge of the ball's footprint to the line's outside edge, and is positive for
a ball that's in. The ellipse's angle runs from x toward y. Times are on A's clock, and "give or take"
is a standard deviation. To judge this point's serve against its box, use
`--lines near-deuce --at 0.4s`, which gives `TOO CLOSE to call (margin +165.5 mm)`.

A bounce that can't be judged, or that may have been hidden, gets `NO CALL` and a reason. A call needs 4
pairs of frames in the 0.2 s before the bounce and 2 in the 0.2 s after, or more for a distant ball. A
low volley is listed as "not a bounce".

## Options and exit codes

| Option of `call` | Default | Meaning |
|-|-|-|
| `--lines` | required | The ball has to be inside all of these, which are an area, lines or both, with commas between. |
| `--at` | | Only what's within half a second of this time is shown. It needs a unit, as in `12.3s` or `998ms`. Without it, every bounce is listed. |
| `--sync-tolerance` | `5ms` | Two paired frames' times differ by at most this. Below 100 frames a second, raise it to half a frame. |
| `--pixel-error` | `1` | This is the standard deviation of a pixel's x or y. |
| `--clock-offset` | `0s` | B's clock is this far ahead of A's, as in `1.234s`, `-250ms` or `auto`. |
| `--clock-error` | `2ms` or `5ms` | This is the standard deviation of that offset. The default suits ordinary cameras, and is `5ms` for a bounce that's high in one picture and low in the other. Use `0ms` only for cameras that are locked together and whose shutters don't roll. |
| `--contact-radius` | `33.5` | This is the radius of the ball's footprint, in millimetres. |

The areas are `singles`, `doubles`, `far-deuce`, `far-ad`, `near-deuce` and `near-ad`. The lines are
`far-baseline`, `near-baseline`, `far-service`, `near-service`, `left-singles`, `right-singles`,
`left-doubles`, `right-doubles`, `left-box-centre`, `right-box-centre`, `far-box-net` and `near-box-net`.

`linecall sync` takes the same four files, and prints just the clock offset. Both cameras have to see
the ball come down and go up again, but their frame rates, starts and stops may differ.

The exit code is 0 on success, which includes a call that's too close. It's 1 if no frames paired, no
bounce or a `NO CALL` was shown, the marks gave no camera, a camera has moved, or there's no clock
offset. It's 2 for a bad option or file, and 3 if output was lost.

## What's proved, and what's only tested

These are proved for every input. The proofs start from the ellipse, and from the options and files as
they were read, and they don't cover a run that panics.
- If a call is IN, a ball centred anywhere in the ellipse touches the chosen lines or is inside them. If
  it's OUT, no such ball does. That includes the corners, and is to the micrometre.
- A ball isn't too close if its whole ellipse is in, or is out past any one line, by a micrometre.
- The margin is the distance from the footprint to the line or corner that decides the call. It's negative
  exactly when a ball at the ellipse's centre misses.
- Each call prints the verdict, margin and centre of the ellipse that was judged, to the nearest 0.1 mm,
  for the lines and the footprint that were asked for.
- Every bounce and `NO CALL` that was found is printed, unless `--at` leaves it out. `--at` keeps, unchanged,
  just what's within half a second, or stands for a gap that is. Finding them is only tested.
- A doubtful bounce is never printed as a call. `call` succeeds only if it has printed a call and no `NO CALL`.
- A call uses only frames that are within the sync tolerance, once exactly the clock offset is taken off
  one track. No frame is in two pairs, and there's at least one pair if any two frames are in sync.
- With `auto`, the call uses the offset that it printed first. A bounce's clock error is as in the table,
  or the "give or take" if that's larger. Telling whether it's high in one picture and low in the other is
  only tested.
- A gap of over 0.2 s at either end is taken to be one that may hide a bounce. Measuring it, and then
  listing its `NO CALL`, are only tested.
- `sync` prints only an offset that was found, whose "give or take" is at most 10 ms. `check` prints
  `IN PLACE` only if the marks are within its limit, and it judges any 4 or more unless one is behind the
  camera. Each succeeds only if it has printed that, and neither writes a file.

Everything else is only tested. That includes reading the files and options, the lines' places,
calibrating, projecting a mark, triangulating, finding the bounces, gaps and clock offset, and which track
is corrected. It includes the exit codes, the other printed numbers and names, and calling a ball out
whose ellipse only clears a corner. Simulations with drag, spin, skid, strays and gaps test these too:
- The ellipse misses under 1% of bounces, from four camera layouts at 25 to 240 frames a second. It misses
  about 2% at worst if the clocks are 1 ms apart or both shutters roll over 8 ms, wherever the cameras stand.
- The true clock offset is within 3 times its "give or take" 99 times in 100.
- Volleys down to 1 mm above the ground, balls that hit the net and balls that roll aren't called.
- Every bounce of a rally gets a call or a `NO CALL`, even if it's hidden, blocked at once or smashed.

Every call also checks that the frames fit a smooth flight, that the cameras' rays meet, and that the
ball fell and came back up as it would from a court.

## Limits

These figures come from simulations that were run by hand, mostly of close shots. The ellipse should
miss 1% of the time.

**A call can be wrong.**
- `call` seldom notices a knocked camera. After a turn of 0.1°, the ellipse misses 28%. At 0.3° it misses
  82%, and 1 in 6 of the INs and OUTs is wrong.
- A ball that glances off a racket or shoe can be called as a bounce. At the far end, 86 of 200 were, from
  10 to 15 cm up at 30 frames a second, and 101 from 5 to 10 cm up at 60. So are 3 in 10 slow scoops within 5 cm
  of the ground.
- A ball that's touched in its last 0.1 s may get `NO CALL`, or be up to 5 times as far off as the ellipse's edge.
- Skid isn't counted, so a ball that lands outside and skids onto the line is out.
- The ellipse misses up to 6% if the shutters roll over 16 ms, and 8% if just one rolls over 8 ms. It misses
  a third at 30 ms, and 9% if the clocks are 5 ms apart, but `--clock-error 5ms` brings those two under 1%.
- With `--clock-error 0ms` and ordinary cameras, many bounces get `NO CALL`, and it misses 8% or more of the rest.
- It misses 2% to 3% if the pixels or marks are much noisier than stated, or if 1 frame in 8 is a stray.
  With those strays, about 1 in 4,000 low volleys is called.

**A bounce can go unlisted, or uncalled.**
- With a knocked camera, or a tracker that fills in missed frames, a real bounce can read "not a bounce".
- A stuck tracker that wobbles left 57 of 200 bounces unlisted, with cameras at opposite ends. A dead ball's
  far hops can go unlisted too. So can a bounce while a tracker follows something else, or while the
  cameras are nearly in line with the ball.
- Cameras only 1 m apart miss about half of flat shots to the far end, at 30 frames a second.
- Cameras exactly half a frame apart, at 24 frames a second, get only `NO CALL`.
- A bounce can be missed if its gap also hides a stroke on each side, or hides one stroke and is 0.2 s or
  less at an end of the tracks. So is 1 in 6 distant bounces, if both tracks start in the 50 ms before it.
- One `NO CALL` may stand for two bounces within 0.2 s. After a call, such a second bounce is missed if it's
  hidden or very slight, or if the frames stop there.
- A `NO CALL`'s time is rough, so an `--at` that's nearly half a second off can leave it out.

**`calibrate` and `check` can be fooled.**
- `calibrate` refuses most cameras that look straight down, and a few upside-down ones. It often blames the
  wrong mark. It doesn't notice marks at the lines' middles, a court that isn't flat, or a wrong picture size.
- With a pixel error of 0.5, `check` misses half or more of pans or tilts of 0.03°, and nearly always finds 0.07°. A
  larger pixel error or a wider lens hides more, and a roll has to be 4 times as large. After a missed turn,
  the ellipse misses up to 4%. With only 4 marks, about 3 in 100 unmoved cameras get `MOVED`.

**The clock offset can be refused, or be off.**
- A whole point nearly always gets an offset, though a server's regular bounces before it can cost it one.
  A clip of one bounce gets one at least 79% of the time. It does worst with cameras one above the
  other, at opposite ends or along one side, where a pixel error of 1 brings that down to 45% to 70%.
- A clip is also easier to fool. A camera that had tilted by 0.15° put 6% of the offsets more than 3 times
  their "give or take" off, and shutters that roll over 8 ms put 3%. At 0.3°, up to 12 in 100 clips still got
  an offset, and about half did with a pixel error of 1. Up to 1 in 400 clips of two different shots got one.
- A drift of up to 3 ms goes unnoticed, and so can a larger one in short tracks. Taking 59.94 frames a second
  for 60 is nearly always noticed by 8 s. A jump of 8 ms or more is too, but within a second of either end
  it's often missed, and the offset is then wrong for that end.
