#!/usr/bin/env python3
"""Checks that the ellipse is honest for shots at the near end, from several layouts."""
import sys

sys.dont_write_bytecode = True
from layouts import BESIDE, CROSSED
from scoring import Case, check
from trials import Filming


def spoil(rows, rng):
    """Hides the ball for a few frames near the bounce, and mistakes something else for it twice."""
    for row in rng.sample([row for row in rows if row[1]], 2):
        row[1:] = [f"{abs(float(cell) - rng.uniform(0, 25)):.2f}" for cell in row[1:]]
    first = rng.randrange(28, 40)
    for row in rows[first : first + 4]:
        row[1:] = ["", ""]


check([
    Case("behind the baseline", Filming()),
    Case("facing each other", Filming(BESIDE)),
    Case("at right angles", Filming(CROSSED, (240, 240))),
    Case("serves and smashes", Filming(), (35, 50)),
    Case("different frame rates", Filming(CROSSED, (100, 120)), (12, 40)),
    Case("slow cameras", Filming(rates=(30, 30), tolerance=17)),
    Case("slow cameras at different rates", Filming(rates=(25, 30), tolerance=20)),
    Case("drop shots", Filming(BESIDE, (60, 60), 9), (3, 8)),
    Case("spoiled frames", Filming(spoil=spoil)),
])
