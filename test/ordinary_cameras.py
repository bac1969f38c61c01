#!/usr/bin/env python3
"""Checks that the default clock error keeps the ellipse honest for cameras that don't keep perfect time."""
import sys

sys.dont_write_bytecode = True
from scoring import Case, check
from trials import BESIDE, CROSSED, Filming, Timing

APART, ROLLING = Timing(apart=1), Timing(roll=8)

check([
    Case("clocks 1 ms apart", Filming(timing=APART)),
    Case("clocks 1 ms apart, at right angles", Filming(CROSSED, timing=APART)),
    Case("clocks 1 ms apart, with slow cameras", Filming(rates=(30, 30), tolerance=17, timing=APART)),
    Case("rolling shutters", Filming(timing=ROLLING)),
    Case("rolling shutters, facing each other", Filming(BESIDE, timing=ROLLING)),
    Case("rolling shutters, with serves and smashes", Filming(timing=ROLLING), (35, 50)),
])
