#!/usr/bin/env python3
"""Calibrates fresh cameras and calls a close shot, many times, and compares with the truth."""
import math
import os
import random
import statistics
import sys

sys.dont_write_bytecode = True
import world
from trials import BESIDE, CROSSED, Filming

TRIALS = int(os.environ.get("TRIALS", 160))


def spoil(rows, rng):
    """Hides the ball for a few frames near the bounce, and mistakes something else for it twice."""
    for row in rng.sample([row for row in rows if row[1]], 2):
        row[1:] = [f"{abs(float(cell) - rng.uniform(0, 25)):.2f}" for cell in row[1:]]
    first = rng.randrange(28, 40)
    for row in rows[first : first + 4]:
        row[1:] = ["", ""]


# The name, how it's filmed, and the range of speeds.
CASES = [
    ("behind the baseline", Filming(), (12, 30)),
    ("facing each other", Filming(BESIDE), (12, 30)),
    ("at right angles", Filming(CROSSED, (240, 240)), (12, 30)),
    ("serves and smashes", Filming(), (35, 50)),
    ("different frame rates", Filming(CROSSED, (100, 120)), (12, 40)),
    ("slow cameras", Filming(rates=(30, 30), tolerance=17), (12, 30)),
    ("drop shots", Filming(BESIDE, (60, 60), 9), (3, 8)),
    ("spoiled frames", Filming(spoil=spoil), (12, 30)),
]


def trial(filming, speeds, rng):
    """Returns the true bounce, and what the program printed."""
    x, y = rng.choice([(rng.uniform(-4, 4), -11.9), (4.15, rng.uniform(-11, -7)), (-4.13, -11.9)])
    x, y = x + rng.gauss(0, 0.06), y + rng.gauss(0, 0.06)
    speed, heading = rng.uniform(*speeds), rng.uniform(-0.3, 0.3)
    velocity = [speed * math.sin(heading), -speed * math.cos(heading), -rng.uniform(4, 10)]
    ball_at = world.shot(x, y, velocity, rng.uniform(-0.1, 0.3), rng.uniform(-0.15, 0.15))
    return x, y, filming.call(filming.calibrate(rng), ball_at, "singles", rng).stdout


failures = []
for name, *setup in CASES:
    rng = random.Random(name)
    radii, lengths, decided, wrong = [], [], 0, 0
    for _ in range(TRIALS):
        x, y, output = trial(*setup, rng)
        calls = world.calls(output)
        assert len(calls) <= 1, output
        for verdict, ellipse in calls:
            radii.append(world.ellipse_radii(ellipse, x, y))
            lengths.append(ellipse[2])
            decided += verdict != "TOO CLOSE"
            wrong += verdict == ("OUT" if world.singles_margin(x, y) >= 0 else "IN")

    missed = sum(radius > 1 for radius in radii)
    print(
        f"{name}: {len(radii)} of {TRIALS} located, {decided} decided, {wrong} wrong, {missed} outside their ellipse."
        f" Median: ±{statistics.median(lengths):.0f} mm long, truth at {statistics.median(radii):.2f}."
    )

    # A true 99% ellipse misses 1%, and has the truth at a median of 0.39. Far less would be timid.
    if len(radii) < 0.98 * TRIALS or wrong > 0 or missed > 0.025 * TRIALS or statistics.median(radii) < 0.25:
        failures.append(name)

assert not failures, failures
