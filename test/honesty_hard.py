#!/usr/bin/env python3
"""Checks that the ellipse is honest far from the cameras, in every area, and when things go wrong."""
import sys

sys.dont_write_bytecode = True
import world
from layouts import BESIDE, CROSSED, WHOLE_COURT
from scoring import Case, check, shot_to
from trials import Filming, Stated, long_gap, near_strays, wild_strays


def near_an_edge(area, end, rng):
    """Returns a place near the area's back line, a side line or their corner, at that end."""
    left, right, near, far = world.AREAS[area]
    side, back = rng.choice([left, right]), far if end > 0 else near
    x, y = rng.choice([(rng.uniform(left, right), back), (side, back * rng.uniform(0.6, 1)), (side, back)])
    return x + rng.gauss(0, 0.1), y + rng.gauss(0, 0.1)


def far_end(speeds, rng):
    area = rng.choice(["singles", "doubles"])
    x, y = near_an_edge(area, 1, rng)
    return area, x, y, shot_to(x, y, speeds, rng)


def serve(speeds, rng):
    area = rng.choice(["far-deuce", "far-ad", "near-deuce", "near-ad"])
    x, y = near_an_edge(area, 1 if area.startswith("far") else -1, rng)
    return area, x, y, shot_to(x, y, speeds, rng)


def off_the_net_cord(speeds, rng):
    """The ball is slowed and turned by the top of the net, often only a little, and lands soon after."""
    x, end, cord = rng.choice([-4.13, 4.13]) + rng.gauss(0, 0.1), rng.choice([-1, 1]), rng.uniform(0.95, 1.1)
    ball_at = shot_to(x, end, speeds, rng)
    while ball_at(0)[2] <= cord:
        ball_at = shot_to(x, end, speeds, rng)

    # The shot is moved along the court, so that it falls to the cord's height just at the net.
    clip = max(ms / 1000 for ms in range(300) if ball_at(ms / 1000)[2] > cord)
    moved, force = [0, -ball_at(clip)[1], 0], rng.random() ** 2
    lost = [rng.uniform(-2, 2) * force, 15 * end * force, -3 * force]
    return "singles", x, end + moved[1], lambda t: world.add(world.add(ball_at(t), moved), lost, min(t - clip, 0))


check([
    Case("the far end", Filming(WHOLE_COURT), play=far_end),
    Case("the far end, with slow cameras", Filming(WHOLE_COURT, (30, 30), 17), play=far_end),
    Case("service boxes", Filming(WHOLE_COURT), (25, 45), serve),
    Case("off the net cord", Filming(WHOLE_COURT), (2, 25), off_the_net_cord),
    Case("clocks 1 ms apart", Filming(timing=Stated(clock_error=1))),
    Case("clocks 3 ms apart, at right angles", Filming(CROSSED, timing=Stated(clock_error=3))),
    Case("clocks 3 ms apart, facing each other", Filming(BESIDE, timing=Stated(clock_error=3)), (30, 50)),
    Case("strays anywhere", Filming(WHOLE_COURT, spoil=wild_strays), play=far_end),
    Case("strays near the ball, with slow cameras", Filming(rates=(30, 30), tolerance=17, spoil=near_strays)),
    # About a third of these gaps leave too few frames on one side of the bounce.
    Case("a long gap", Filming(spoil=long_gap), least_located=0.5),
])
