# Reviews

## 2027-01-07, at 9f23f91

I tried `--at` with odd values, damaged, swapped and linked files, extreme options, and tracks of up
to 30 minutes (20 s with `auto`). I simulated over 30,000 shots and rallies, from six more camera
layouts, with as few as 6 marks, at 20 to 960 frames a second, and with times in whole milliseconds.
Outside the gaps that are listed below, the ellipse missed about as seldom as it should, and nothing
panicked.

### Bugs, worst first

The first four break rule 6 of NOTES.md, that no bounce is passed over in silence. In each, the right
answer is a call or a `NO CALL` for that bounce. They use left.json and right.json from README.md's
example, and this command. Where rows are given, each space starts a new line, under `time,x,y`.

    linecall call left.json a.csv right.json b.csv --lines singles

**1. A bounce that both cameras miss, at either end of the tracks, isn't listed.** Take
test/clips/three-bounces-left.csv and -right.csv, whose last bounce is `OUT by 161.3 mm` at 3.299 s.
In both, blank x and y after 3.205 s, and keep the rows, which run on to 3.86 s. README.md says that a
bounce that "one camera or both missed" is listed as `NO CALL`. It prints the two earlier INs and
nothing else, and **exits with 0**, so a point that ended out reads as all in. It's the same at the
start: blank example/left-point.csv before 0.505 s and right-point-own-clock.csv before 41.755 s, add
`--clock-offset 41.25s`, and the serve's bounce isn't listed.

**2. A bounce that both cameras saw isn't listed, if one picked the ball up just before it.**

    a.csv  0.17,467,128 0.19,455,126 0.21,444,125 0.23,434,124 0.25,423,124 0.27,414,123 0.29,404,123 0.31,396,120 0.33,388,114 0.35,381,108 0.37,374,103 0.39,368,98
    b.csv  0.27,1809,171 0.29,1815,170 0.31,1822,166 0.33,1828,159 0.35,1834,152 0.37,1840,146 0.39,1845,139

The ball lands at 0.3 s, by the far service line. With only 2 pairs before that, it should get
`NO CALL`. It prints just the "Paired" line, and "found no bounce". Of far-end shots that B picked up
in their last 60 ms, 3% to 10% went unlisted, and about 30% with pixels twice as noisy and
`--pixel-error 2`.

**3. A winning volley's bounce isn't listed, if one camera loses the ball at the racket.**

    a.csv  0.20,665,119 0.24,641,109 0.28,619,100 0.32,631,109 0.36,677,135 0.40,725,162 0.44,774,192 0.48,824,224 0.52,877,259 0.56,927,287 0.60,966,284 0.64,1006,283
    b.csv  0.20,1722,203 0.24,1740,189 0.28,1756,177

The ball is hit down from 1.4 m at 0.3 s, and camera A sees it land at 0.55 s. It prints just the
"Paired" line, and with `--at 0.55s` says "found no bounce near 0.550 s". That happened to 89 of 100
such volleys, where A's track ended 0.1 s after the bounce.

**4. A hard smash isn't listed, if one camera misses two frames at the bounce.**

    a.csv  0.2138,578,53 0.2305,597,91 0.2472,617,130 0.2638,637,168 0.2805,656,206 0.2972,676,245 0.3138,689,244 0.3305,699,225 0.3472,709,207 0.3638,720,189 0.3805,732,170 0.3972,743,151
    b.csv  0.2138,1701,106 0.2305,1680,150 0.2472,1660,194 0.2638,1640,238 0.2805,1619,282 0.3305,1584,307 0.3472,1579,288 0.3638,1573,268 0.3805,1567,248 0.3972,1561,228

The ball comes down at 45° and 35 m/s, and lands at 0.3 s. It says "found no bounce", though the same
shot filmed 1 ms earlier is called IN. NOTES.md names the limits of 0.5 m and 50 ms, but not that a
bounce can slip past both. About 7 in 100 such smashes did, at 60 frames a second.

**5. `calibrate` refuses correct marks from some cameras that hang upside down.** Give it these rows
under `mark,x,y`, with `--width 1920 --height 1080`:

    far-baseline/left-singles,850,630 far-baseline/right-doubles,516,590 far-service/right-singles,644,563 near-service/centre,1194,459 near-baseline/left-doubles,1731,443 near-baseline/left-singles,1684,425 near-baseline/centre,1519,358 near-baseline/right-doubles,1187,226

It should find a camera at about x = 13.1 m, y = -19.6 m, 5.5 m up. It does, to 1.02 px, if the picture
is turned upright (1920 - x, 1080 - y), and it takes most upside-down cameras. Here it exits with 1,
and blames a good mark: "the worst is far-baseline/left-singles, by 259.1 px". It refused 15 of 400
upside-down cameras, and none of the same ones upright.

### Gaps that could hurt, for the owner to decide

README.md or NOTES.md names all but the last two. Each count is of 300 close shots, unless it says otherwise.
- **Skid isn't counted,** though SPEC.md says that a ball is in whenever any part of it touches the
  line. Of balls that landed just wide and skidded onto the line, 8 were called OUT.
- **A knocked camera isn't noticed by `call`.** After a pan of 0.1°, the ellipse missed 82. After 0.3°,
  it missed 296, and 33 were wrong INs or OUTs. None got `NO CALL`.
- **Shutters that roll over 30 ms,** on cameras that face each other, gave 11 wrong INs or OUTs.
- **A ball that's scooped up** within 5 cm of the ground was called as a bounce 133 times.
- **If both trackers fill in** the 0.1 s around a bounce, it's "not a bounce", 273 times.
- **A clock that jumps** by 17 or 33 ms just before the last bounce was mostly refused. With cameras at
  opposite ends, 14 of 240 points were still called, and the ellipse missed one.
- **An `--at` that's nearly half a second off** can hide a `NO CALL`. With the tracks of bug 1 blanked
  after 3.255 s, `--at 3.77s` says "found no bounce near", though the bounce was 0.47 s from that.
- **With very noisy pixels,** the ellipse misses more than it says. For 3,000 flat shots, with a true and
  stated pixel error of 3, it missed 2%.
- **Cameras that are exactly half a frame apart** can lose a third of their pairs, though each frame has
  a partner within the tolerance. At 24 frames a second, with `--sync-tolerance 21ms`, all of 200 clean
  bounces got `NO CALL`, and at 29.97 nearly half did.
