#!/usr/bin/env python3
"""Films many balls that never bounce, and checks that none of them is called."""
import math
import os
import random
import sys

sys.dont_write_bytecode = True
import world
from layouts import WHOLE_COURT
from report import read_report
from trials import ORDINARY, Filming, cut_short, long_gap, near_strays, wild_strays

RIGS, TRIALS = int(os.environ.get("RIGS", 4)), 20


def anywhere(rng):
    """Returns a place at either end, and the direction along y in which a shot travels to it."""
    toward = rng.choice([-1, 1])
    return rng.uniform(-4, 4), toward * rng.uniform(3, 12), toward


def velocity(toward, speed, climb, rng):
    heading = rng.uniform(-0.4, 0.4)
    return [speed * math.sin(heading), toward * speed * math.cos(heading), climb]


def low_volley(rng):
    """The racket meets the ball between 1 mm and 0.4 m above the ground, and mostly very low."""
    x, y, toward = anywhere(rng)
    at = [x, y, world.BALL_RADIUS + 0.001 * 400 ** rng.random()]
    before = velocity(toward, rng.uniform(5, 35), -rng.uniform(3, 10), rng)
    return world.deflection(at, before, velocity(-toward, rng.uniform(5, 25), rng.uniform(2.5, 7), rng))


def net_cord(rng):
    """The ball clips the top of the net and carries on. The track ends before it lands."""
    before = velocity(rng.choice([-1, 1]), rng.uniform(10, 40), -rng.uniform(0, 3), rng)
    kept = rng.uniform(0.05, 0.9)
    after = [before[0] * kept, before[1] * kept, rng.uniform(-0.5, 4)]
    return world.deflection([rng.uniform(-4, 4), 0, rng.uniform(0.93, 1.07)], before, after)


def into_the_net(rng):
    """The ball hits the net low down, and pops up from it."""
    before = velocity(rng.choice([-1, 1]), rng.uniform(12, 30), -rng.uniform(2, 6), rng)
    kept = rng.uniform(-0.15, 0)
    after = [before[0] * kept, before[1] * kept, rng.uniform(1.4, 2)]
    return world.deflection([rng.uniform(-4, 4), 0, rng.uniform(0.1, 0.6)], before, after)


def rolling(rng):
    x, y, toward = anywhere(rng)
    along = velocity(toward, rng.uniform(0, 6), 0, rng)
    return lambda time: world.add([x, y, world.BALL_RADIUS], along, time - 0.3)


BALLS = [low_volley, net_cord, into_the_net, rolling]
FILMINGS = {
    "clean frames": Filming(WHOLE_COURT),
    "slow cameras": Filming(WHOLE_COURT, (30, 30), 17),
    "a long gap": Filming(WHOLE_COURT, spoil=long_gap),
    "a track that's cut short": Filming(WHOLE_COURT, (240, 240), spoil=cut_short),
    "strays near the ball": Filming(WHOLE_COURT, spoil=near_strays),
    "strays anywhere": Filming(WHOLE_COURT, spoil=wild_strays),
    "ordinary cameras": Filming(WHOLE_COURT, timing=ORDINARY),
    "strays near the ball, with ordinary cameras": Filming(WHOLE_COURT, timing=ORDINARY, spoil=near_strays),
}

failures = []
for name, filming in FILMINGS.items():
    rng = random.Random(name)
    for _ in range(RIGS):
        cameras = filming.calibrate(rng)
        for ball in BALLS * TRIALS:
            result = filming.call(cameras, ball(rng), "singles", rng)
            assert result.stdout.startswith("Paired"), result.stderr
            if result.returncode != 1 or read_report(result.stdout).calls:
                failures.append(f"{ball.__name__}, {name}")
                print(failures[-1], result.stdout, sep="\n")

assert not failures, {failure: failures.count(failure) for failure in failures}
