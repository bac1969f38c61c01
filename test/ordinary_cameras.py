#!/usr/bin/env python3
"""Checks that the default clock error keeps the ellipse honest for cameras that don't keep perfect time.

Their clocks are 1 ms apart, or their shutters roll over 8 ms, wherever they stand.
"""
import sys

sys.dont_write_bytecode = True
from layouts import BESIDE, CROSSED, ZOOMED_ENDS, Anywhere
from scoring import Case, check
from trials import Filming, Unstated

APART, ROLLING = Unstated(apart=1), Unstated(roll=8)

check([
    Case("clocks 1 ms apart", Filming(timing=APART)),
    Case("clocks 1 ms apart, at right angles", Filming(CROSSED, timing=APART)),
    Case("clocks 1 ms apart, with slow cameras", Filming(rates=(30, 30), tolerance=17, timing=APART)),
    Case("rolling shutters", Filming(timing=ROLLING)),
    Case("rolling shutters, facing each other", Filming(BESIDE, timing=ROLLING)),
    Case("rolling shutters, with serves and smashes", Filming(timing=ROLLING), (35, 50)),
    # The shutters roll in these too, and the ball's rows can be far apart.
    Case("opposite ends", Filming(ZOOMED_ENDS, timing=ROLLING), least_located=0.9),
    Case("anywhere", Filming(Anywhere(), timing=ROLLING), least_located=0.9),
])
