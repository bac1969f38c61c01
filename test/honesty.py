#!/usr/bin/env python3
"""Calibrates fresh cameras and calls a close shot, many times, and compares with the truth."""
import math
import os
import random
import statistics
import sys

sys.dont_write_bytecode = True
import world

TRIALS = int(os.environ.get("TRIALS", 160))

# Each rig has two cameras' positions and targets, and their focal length.
BEHIND = ([-7, -19, 6], [0, -11, 0], [7, -19, 6], [0, -11, 0], 1450)
BESIDE = ([-14, -5, 5], [0, -9, 0], [14, -6, 5], [0, -9, 0], 1500)
CROSSED = ([-15, -11, 4], [0, -9, 0], [1, -24, 5], [0, -8, 0], 1600)

# The name, the rig, each camera's frames a second, the sync tolerance in ms, and the range of speeds.
CASES = [
    ("behind the baseline", BEHIND, 120, 120, 5, (12, 30)),
    ("facing each other", BESIDE, 120, 120, 5, (12, 30)),
    ("at right angles", CROSSED, 240, 240, 5, (12, 30)),
    ("serves and smashes", BEHIND, 120, 120, 5, (35, 50)),
    ("different frame rates", CROSSED, 100, 120, 5, (12, 40)),
    ("slow cameras", BEHIND, 30, 30, 17, (12, 30)),
    ("drop shots", BESIDE, 60, 60, 9, (3, 8)),
    ("spoiled frames", BEHIND, 120, 120, 5, (12, 30)),
]


def spoil(path, rng):
    """Hides the ball for a few frames near the bounce, and mistakes something else for it twice."""
    with open(path) as file:
        header, *rows = [line.strip().split(",") for line in file]
    for row in rng.sample([row for row in rows if row[1]], 2):
        row[1:] = [f"{abs(float(cell) - rng.uniform(0, 25)):.2f}" for cell in row[1:]]
    first = rng.randrange(28, 40)
    for row in rows[first : first + 4]:
        row[1:] = ["", ""]
    with open(path, "w") as file:
        file.writelines(",".join(row) + "\n" for row in [header, *rows])


def trial(is_spoiled, rig, rate_a, rate_b, tolerance, speeds, rng):
    """Returns the true bounce, and what the program printed."""
    x, y = rng.choice([(rng.uniform(-4, 4), -11.9), (4.15, rng.uniform(-11, -7)), (-4.13, -11.9)])
    x, y = x + rng.gauss(0, 0.06), y + rng.gauss(0, 0.06)
    speed, heading = rng.uniform(*speeds), rng.uniform(-0.3, 0.3)
    velocity = [speed * math.sin(heading), -speed * math.cos(heading), -rng.uniform(4, 10)]
    ball_at = world.shot(x, y, velocity, rng.uniform(-0.1, 0.3), rng.uniform(-0.15, 0.15))
    for name, at, target, rate in [("a", rig[0], rig[1], rate_a), ("b", rig[2], rig[3], rate_b)]:
        camera = world.Camera(at, target, rig[4], rng)
        world.calibrate(camera, f"{name}.json", 0.5, rng)
        phase = rng.random()
        times = [round((frame + phase) / rate, 6) for frame in range(int(0.55 * rate))]
        camera.write_track(f"{name}.csv", ball_at, times, 0.5, rng)
    if is_spoiled:
        spoil("a.csv", rng)
    options = f"--lines singles --pixel-error 0.5 --sync-tolerance {tolerance}ms"
    return x, y, world.run(f"call a.json a.csv b.json b.csv {options}").stdout


failures = []
for name, *setup in CASES:
    rng = random.Random(name)
    radii, lengths, decided, wrong = [], [], 0, 0
    for _ in range(TRIALS):
        x, y, output = trial(name == "spoiled frames", *setup, rng)
        calls = world.calls(output)
        assert len(calls) <= 1, output
        for verdict, ellipse in calls:
            radii.append(world.ellipse_radii(ellipse, x, y))
            lengths.append(ellipse[2])
            decided += verdict != "TOO CLOSE"
            wrong += verdict == ("OUT" if world.singles_margin(x, y) >= 0 else "IN")

    missed = sum(radius > 1 for radius in radii)
    print(
        f"{name}: {len(radii)} of {TRIALS} located, {decided} decided, {wrong} wrong, {missed} outside their ellipse."
        f" Median: ±{statistics.median(lengths):.0f} mm long, truth at {statistics.median(radii):.2f}."
    )

    # A true 99% ellipse misses 1%, and has the truth at a median of 0.39. Far less would be timid.
    if len(radii) < 0.98 * TRIALS or wrong > 0 or missed > 0.025 * TRIALS or statistics.median(radii) < 0.25:
        failures.append(name)

assert not failures, failures
