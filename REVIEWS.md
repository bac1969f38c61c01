# Reviews

## 2027-01-07, at 9f23f91

I tried `--at` with odd values, damaged, swapped and linked files, extreme options, and tracks of up
to 30 minutes (20 s with `auto`). I simulated over 30,000 shots and rallies, from six more camera
layouts, with as few as 6 marks, at 20 to 960 frames a second, and with times in whole milliseconds.
Outside the gaps that are listed below, the ellipse missed about as seldom as it should, and nothing
panicked.

### Bugs, worst first

The first four break rule 6 of NOTES.md, that no bounce is passed over in silence. In each, the right
answer is a call or a `NO CALL` for that bounce. They use left.json and right.json from README.md's
example, and this command. Where rows are given, each space starts a new line, under `time,x,y`.

    linecall call left.json a.csv right.json b.csv --lines singles

**1. A bounce that both cameras miss, at either end of the tracks, isn't listed.** Take
test/clips/three-bounces-left.csv and -right.csv, whose last bounce is `OUT by 161.3 mm` at 3.299 s.
In both, blank x and y after 3.205 s, and keep the rows, which run on to 3.86 s. README.md says that a
bounce that "one camera or both missed" is listed as `NO CALL`. It prints the two earlier INs and
nothing else, and **exits with 0**, so a point that ended out reads as all in. It's the same at the
start: blank example/left-point.csv before 0.505 s and right-point-own-clock.csv before 41.755 s, add
`--clock-offset 41.25s`, and the serve's bounce isn't listed.

**2. A bounce that both cameras saw isn't listed, if one picked the ball up just before it.**

    a.csv  0.17,467,128 0.19,455,126 0.21,444,125 0.23,434,124 0.25,423,124 0.27,414,123 0.29,404,123 0.31,396,120 0.33,388,114 0.35,381,108 0.37,374,103 0.39,368,98
    b.csv  0.27,1809,171 0.29,1815,170 0.31,1822,166 0.33,1828,159 0.35,1834,152 0.37,1840,146 0.39,1845,139

The ball lands at 0.3 s, by the far service line. With only 2 pairs before that, it should get
`NO CALL`. It prints just the "Paired" line, and "found no bounce". Of far-end shots that B picked up
in their last 60 ms, 3% to 10% went unlisted, and about 30% with pixels twice as noisy and
`--pixel-error 2`.

**3. A winning volley's bounce isn't listed, if one camera loses the ball at the racket.**

    a.csv  0.20,665,119 0.24,641,109 0.28,619,100 0.32,631,109 0.36,677,135 0.40,725,162 0.44,774,192 0.48,824,224 0.52,877,259 0.56,927,287 0.60,966,284 0.64,1006,283
    b.csv  0.20,1722,203 0.24,1740,189 0.28,1756,177

The ball is hit down from 1.4 m at 0.3 s, and camera A sees it land at 0.55 s. It prints just the
"Paired" line, and with `--at 0.55s` says "found no bounce near 0.550 s". That happened to 89 of 100
such volleys, where A's track ended 0.1 s after the bounce.

**4. A hard smash isn't listed, if one camera misses two frames at the bounce.**

    a.csv  0.2138,578,53 0.2305,597,91 0.2472,617,130 0.2638,637,168 0.2805,656,206 0.2972,676,245 0.3138,689,244 0.3305,699,225 0.3472,709,207 0.3638,720,189 0.3805,732,170 0.3972,743,151
    b.csv  0.2138,1701,106 0.2305,1680,150 0.2472,1660,194 0.2638,1640,238 0.2805,1619,282 0.3305,1584,307 0.3472,1579,288 0.3638,1573,268 0.3805,1567,248 0.3972,1561,228

The ball comes down at 45° and 35 m/s, and lands at 0.3 s. It says "found no bounce", though the same
shot filmed 1 ms earlier is called IN. NOTES.md names the limits of 0.5 m and 50 ms, but not that a
bounce can slip past both. About 7 in 100 such smashes did, at 60 frames a second.

**5. `calibrate` refuses correct marks from some cameras that hang upside down.** Give it these rows
under `mark,x,y`, with `--width 1920 --height 1080`:

    far-baseline/left-singles,850,630 far-baseline/right-doubles,516,590 far-service/right-singles,644,563 near-service/centre,1194,459 near-baseline/left-doubles,1731,443 near-baseline/left-singles,1684,425 near-baseline/centre,1519,358 near-baseline/right-doubles,1187,226

It should find a camera at about x = 13.1 m, y = -19.6 m, 5.5 m up. It does, to 1.02 px, if the picture
is turned upright (1920 - x, 1080 - y), and it takes most upside-down cameras. Here it exits with 1,
and blames a good mark: "the worst is far-baseline/left-singles, by 259.1 px". It refused 15 of 400
upside-down cameras, and none of the same ones upright.

### Gaps that could hurt, for the owner to decide

README.md or NOTES.md names all but the last two. Each count is of 300 close shots, unless it says otherwise.
- **Skid isn't counted,** though SPEC.md says that a ball is in whenever any part of it touches the
  line. Of balls that landed just wide and skidded onto the line, 8 were called OUT.
- **A knocked camera isn't noticed by `call`.** After a pan of 0.1°, the ellipse missed 82. After 0.3°,
  it missed 296, and 33 were wrong INs or OUTs. None got `NO CALL`.
- **Shutters that roll over 30 ms,** on cameras that face each other, gave 11 wrong INs or OUTs.
- **A ball that's scooped up** within 5 cm of the ground was called as a bounce 133 times.
- **If both trackers fill in** the 0.1 s around a bounce, it's "not a bounce", 273 times.
- **A clock that jumps** by 17 or 33 ms just before the last bounce was mostly refused. With cameras at
  opposite ends, 14 of 240 points were still called, and the ellipse missed one.
- **An `--at` that's nearly half a second off** can hide a `NO CALL`. With the tracks of bug 1 blanked
  after 3.255 s, `--at 3.77s` says "found no bounce near", though the bounce was 0.47 s from that.
- **With very noisy pixels,** the ellipse misses more than it says. For 3,000 flat shots, with a true and
  stated pixel error of 3, it missed 2%.
- **Cameras that are exactly half a frame apart** can lose a third of their pairs, though each frame has
  a partner within the tolerance. At 24 frames a second, with `--sync-tolerance 21ms`, all of 200 clean
  bounces got `NO CALL`, and at 29.97 nearly half did.

## 2027-01-07, at 92e7ce3

This looked where the review above didn't. I simulated balls that are blocked just after they bounce,
that glance off a racket or a shoe, or that a server bounces before the point. I tried cameras that are
overhead, low, far off, on their side, tightly framed or close together, along with mislabelled marks,
wrong picture sizes and a court that isn't flat. I also tried doubled frames, smoothed tracks, rough
timestamps, pipes, the same file twice, and minutes of a ball that's still, carried or bounced on the
spot (6 s at most). Nothing panicked. The five bugs above are still open, since the code hasn't changed.

### Bugs, worst first

The first two use the same cameras, command and way of writing rows as the review above.

**1. A ball that lands out and is blocked back into the court reads as IN.**

    a.csv  0.1503,1057,329 0.1836,1097,365 0.2169,1138,404 0.2503,1181,445 0.2836,1223,488 0.3169,1261,509 0.3503,1257,503 0.3836,1245,497 0.4169,1233,491 0.4503,1220,488 0.4836,1208,486 0.5169,1196,484 0.5503,1187,479 0.5836,1180,472 0.6169,1173,467 0.6503,1166,463
    b.csv  0.1503,1314,472 0.1836,1271,518 0.2169,1225,567 0.2503,1178,620 0.2836,1130,675 0.3169,1089,704 0.3503,1093,697 0.3836,1106,688 0.4169,1119,680 0.4503,1132,674 0.4836,1144,669 0.5169,1156,666 0.5503,1166,659 0.5836,1174,651 0.6169,1181,645 0.6503,1189,639

The ball lands 340 mm out past the near baseline at 0.3 s. A racket stops it 23 ms later, and it drops
inside the court at 0.53 s. No frame is missing, and the bounces are more than 0.2 s apart, so by rule 6
the first should get OUT or `NO CALL`. It does get `NO CALL` if each track is cut to its first 10 rows.
With all 16, the only bounce that's listed is `At 0.523 s: IN by 276.4 mm`, and it **exits with 0**,
with `--at 0.3s` too. At 30 frames a second, 25 of 400 such blocks lost their first bounce, though the
second came more than 0.2 s later. At 60 it was 2, but see the first gap below.

**2. A ball that glances off a racket or a shoe, well clear of the ground, is called as a bounce.**

    a.csv  0.1509,793,196 0.1842,830,235 0.2176,869,277 0.2509,908,322 0.2842,949,368 0.3176,984,392 0.3509,1011,395 0.3842,1041,399
    b.csv  0.1509,1491,276 0.1842,1452,323 0.2176,1411,372 0.2509,1367,424 0.2842,1322,478 0.3176,1288,509 0.3509,1263,515 0.3842,1237,522

At 0.3 s the ball is turned upward with 13 cm of air under it, and carries on toward the baseline. It
never lands, so by rule 5 it should get "not a bounce" or `NO CALL`. It prints `At 0.316 s: IN by
2469.5 mm`, and exits with 0. README.md warns only of a slow scoop within 5 cm. Of 150 glances that were
10 to 15 cm up, at 30 frames a second, 34 were called at the near end and 116 at the far end. At 60 none
of those were, but 90 far ones at 5 to 10 cm were.

**3. With ordinary shutters, the ellipse misses up to 13% for cameras at opposite ends.** Each camera is
9 m up and 10 m behind its baseline, and is zoomed so that the court fills its picture. Both shutters roll
over 8 ms, and the clocks agree. Run this in an empty folder, with `PROGRAM` set to the built program,
`PYTHONPATH` to the project's test/, and `TRIALS=1000`:

    from scoring import *; from trials import *
    rig = ([0, -22, 9], [0, -5, 0], [0, 22, 9], [0, 5, 0], 1900)
    passes(Case("ends", Filming(rig, (240, 240), 5, timing=Timing(roll=8))))

Rule 7 and README.md say that it then misses about 2 times in 100 at worst. It missed 129 of 995, and
**4 were wrong INs or OUTs**. At 120 frames a second it missed 65 of 983, and at 60 it missed 37 of 938.
With `roll=0` it missed 2.

**4. `calibrate` refuses correct marks from most cameras that look nearly straight down,** as from the
roof of an indoor court. Give it these rows under `mark,x,y`, with `--width 1920 --height 1080`:

    near-service/left-singles,600,390 near-service/centre,961,389 near-service/right-singles,1320,389 near-baseline/left-doubles,464,879 near-baseline/left-singles,585,882 near-baseline/centre,961,885 near-baseline/right-singles,1335,882 near-baseline/right-doubles,1456,879

They're from an upright camera at x = 0, y = -9 m, 10 m up, tilted down by 85°, and each is right to
about a pixel. It should find that camera, as it does from other marks of it that differ by a pixel or
two. It exits with 1, and blames a good mark: "the worst is near-service/right-singles, by 9.4 px". It
refused 57% of cameras that were tilted by 85° to 90°, 16% at 80° to 85°, and under 1% at 50° to 80°.
Where it did take one, the ellipse held.

### Gaps that could hurt, for the owner to decide

README.md or NOTES.md names the first four.
- **Of two turns within 0.2 s, the later can replace the earlier,** though the first bounce decides the
  point. Of 400 out balls that were blocked as in bug 1, at 60 frames a second, 104 went unlisted this
  way. About a quarter of those printed an IN and exited with 0.
- **A tracker that sticks across a bounce,** but wobbles by 0.3 px, left it unlisted 10 times in 200 with
  both cameras behind one baseline, and 35 times with them at opposite ends.
- **A court that isn't flat** goes unnoticed. With one that's 6 cm higher at the net than at the
  baselines, the ellipse missed 3% to 23%, by layout. Cropped pictures did little harm.
- **A server's bounces before the point can cost the offset.** After 4 to 8 regular ones, 3% to 21% of
  whole points were refused as fitting two offsets "about equally well", though the rally fits only one.
  With a short gap in each track, 5 of 600 were told that their steady clocks "drift or jump".
- **Two cameras only 1 m apart** left 44 of 200 clean flat shots unlisted at 30 frames a second, and 15
  of 200 serves, against rule 6. At 2 m it was 2 flat shots, and at 3 m none. Nothing says how far apart
  the cameras have to be.
- **A wrong mark is seldom the one that's blamed.** With one singles mark labelled as doubles, or the
  other way round, `calibrate` named a good mark as the worst 60% to 76% of the time. With only 6 marks,
  it took 1 file in 10, and the ellipse then missed 7 of 27 calls.
- **`calibrate` can't tell some other slips.** With marks at the lines' middles, the ellipse missed 13%
  to 60%. With one camera's size given as 3840 by 2160 for 1920 by 1080, it missed up to 15%. Each gave
  up to 4 wrong INs or OUTs in 300.
