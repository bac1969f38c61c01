#!/usr/bin/env python3
"""Checks that the ellipse is honest when `call` has to find the clocks' offset from one bounce."""
import sys

sys.dont_write_bytecode = True
from layouts import BESIDE, CROSSED, WHOLE_COURT
from scoring import Case, check, shot_to
from trials import Filming, Unstated, near_strays, wild_strays


def far_baseline(speeds, rng):
    x, y = rng.uniform(-4, 4), rng.gauss(11.9, 0.1)
    return "singles", x, y, shot_to(x, y, speeds, rng)


def case(name, filming, **options):
    filming.own_clocks = True

    # The "give or take" is rounded up to a whole millisecond, which makes the ellipse a little long.
    return Case(name, filming, **{"least_located": 0.9, "least_median": 0.2, **options})


# These ask for no clock error, which leaves just the "give or take", unless their timing is unstated.
check([
    case("behind the baseline", Filming()),
    case("facing each other", Filming(BESIDE), speeds=(30, 50)),
    case("different frame rates", Filming(CROSSED, (100, 120))),
    case("the far end", Filming(WHOLE_COURT, spoil=wild_strays), play=far_baseline),
    case("slow cameras, with strays", Filming(rates=(30, 30), tolerance=17, spoil=near_strays), least_located=0.8),
    case("rolling shutters", Filming(timing=Unstated(roll=8))),
    case("rolling shutters, facing each other", Filming(BESIDE, timing=Unstated(roll=8))),
])
