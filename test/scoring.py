"""Calibrates fresh cameras and calls a close shot, many times, and compares with the truth."""
import math
import os
import random
import statistics
from dataclasses import dataclass
from typing import Callable

import world
from report import read_report
from trials import Filming

TRIALS = int(os.environ.get("TRIALS", 160))


def shot_to(x, y, speeds, rng):
    """Returns a shot that comes over the net and touches down at (x, y)."""
    speed, heading = rng.uniform(*speeds), rng.uniform(-0.3, 0.3)
    velocity = [speed * math.sin(heading), math.copysign(speed, y) * math.cos(heading), -rng.uniform(4, 10)]
    return world.shot(x, y, velocity, rng.uniform(-0.1, 0.3), rng.uniform(-0.15, 0.15))


def near_end(speeds, rng):
    x, y = rng.choice([(rng.uniform(-4, 4), -11.9), (4.15, rng.uniform(-11, -7)), (-4.13, -11.9)])
    x, y = x + rng.gauss(0, 0.06), y + rng.gauss(0, 0.06)
    return "singles", x, y, shot_to(x, y, speeds, rng)


@dataclass
class Case:
    name: str
    filming: Filming
    speeds: tuple = (12, 30)
    play: Callable = near_end  # Returns the area to call against, the true bounce and the ball's path.
    least_located: float = 0.98
    least_median: float = 0.25


def passes(case):
    rng = random.Random(case.name)
    radii, lengths, decided, wrong = [], [], 0, 0
    for _ in range(TRIALS):
        area, x, y, ball_at = case.play(case.speeds, rng)
        output = case.filming.call(case.filming.calibrate(rng), ball_at, area, rng).stdout
        calls = read_report(output).calls
        assert len(calls) <= 1, output
        for call in calls:
            # The printed margin is that of the printed place, but for the rounding of all three numbers.
            ellipse = call.ellipse
            assert abs(call.margin - 1000 * world.margin(area, ellipse.x / 1000, ellipse.y / 1000)) < 0.125, output
            radii.append(ellipse.radii(x, y))
            lengths.append(ellipse.long)
            decided += call.verdict != "TOO CLOSE"
            wrong += call.verdict == ("OUT" if world.margin(area, x, y) >= 0 else "IN")

    missed = sum(radius > 1 for radius in radii)
    print(
        f"{case.name}: {len(radii)} of {TRIALS} located, {decided} decided, {wrong} wrong, {missed} outside their ellipse."
        f" Median: ±{statistics.median(lengths):.0f} mm long, truth at {statistics.median(radii):.2f}."
    )

    # A true 99% ellipse misses 1%, and has the truth at a median of 0.39. Far less would be timid.
    is_honest = wrong == 0 and missed <= 0.025 * TRIALS and statistics.median(radii) >= case.least_median
    return is_honest and len(radii) >= case.least_located * TRIALS


def check(cases):
    failures = [case.name for case in cases if not passes(case)]
    assert not failures, failures
