#!/usr/bin/env python3
"""Checks that the default clock error allows for shutters that roll over 8 ms, wherever the cameras stand."""
import math
import sys

sys.dont_write_bytecode = True
import world
from scoring import Case, check
from trials import Filming, Timing

ROLLING = Timing(roll=8)

# Each is zoomed so that the court fills its picture.
OPPOSITE_ENDS = ([0, -22, 9], [0, -5, 0], [0, 22, 9], [0, 5, 0], 1900)


def viewpoint(bearing, focal, rng):
    """Returns a place and a target from which the near end is in view, at any height in the picture."""
    while True:
        away = rng.uniform(14, 30)
        at = [away * math.sin(bearing), away * math.cos(bearing) - 6, rng.uniform(4, 12)]
        target = [rng.uniform(-6, 6), rng.uniform(-16, 6), rng.uniform(-5, 5)]
        camera = world.Camera(at, target, focal, rng)
        corners = [camera.project([x, y, 0]) for x in [-5.5, 5.5] for y in [-12, -6]]
        if all(is_ahead and 70 < x < world.WIDTH - 70 and 70 < y < world.HEIGHT - 70 for x, y, is_ahead in corners):
            return at, target


class Anywhere(Filming):
    """Each pair of cameras stands somewhere new around the court."""

    def calibrate(self, rng):
        bearing, focal = rng.uniform(0, math.tau), rng.uniform(1200, 2000)
        self.rig = (*viewpoint(bearing, focal, rng), *viewpoint(bearing + rng.uniform(0.6, 5.7), focal, rng), focal)
        return super().calibrate(rng)


check([
    Case("opposite ends", Filming(OPPOSITE_ENDS, timing=ROLLING), least_located=0.9),
    Case("anywhere", Anywhere(timing=ROLLING), least_located=0.9),
])
