#!/usr/bin/env python3
"""Checks that `sync` finds honest offsets for most clips and nearly all points, and never guesses."""
import os
import random
import re
import sys

sys.dont_write_bytecode = True
import world
from layouts import BESIDE, CROSSED, ONE_POLE, OPPOSITE_ENDS, WHOLE_COURT
from scoring import near_end
from trials import NOISE, Filming, hide, near_strays, retime, wild_strays

TRIALS = int(os.environ.get("TRIALS", 50))


def clip(rng):
    return near_end((12, 40), rng)[3], 0.55


def point(rng):
    ball_at, _, _, seconds = world.rally(rng)
    return ball_at, seconds


def ragged(rows, rng):
    """Starts late, stops early, loses the ball for a while, and has strays."""
    seconds, gap = float(rows[-1][0]), rng.uniform(0, float(rows[-1][0]))
    hide(rows, -1, rng.uniform(0, 0.25) * seconds)
    hide(rows, rng.uniform(0.75, 1) * seconds, seconds + 1)
    hide(rows, gap, gap + 0.4)
    wild_strays(rows, rng)


def sync():
    """Returns the offset and its "give or take" in seconds, or None if it's refused."""
    result = world.run(f"sync a.json a.csv b.json b.csv --pixel-error {NOISE}")
    if result.returncode == 1 and not result.stdout and "no clock offset" in result.stderr:
        return None
    line = r"Camera B's clock is (\d+\.\d{3}) s (ahead of|behind) camera A's, give or take (\d+) ms\.\n"
    match = re.fullmatch(line, result.stdout)
    assert match and result.returncode == 0, result
    return float(match[1]) * (-1 if match[2] == "behind" else 1), int(match[3]) / 1000


# Each has the share of its trials that has to get an offset.
FOUND = {
    "clips": (clip, Filming(rates=(60, 50), spoil=near_strays), 0.9),
    "clips from slow cameras": (clip, Filming(BESIDE, (25, 30), spoil=wild_strays), 0.6),
    "clips from opposite ends": (clip, Filming(OPPOSITE_ENDS, (60, 60)), 0.6),
    "clips from one pole": (clip, Filming(ONE_POLE), 0.6),
    "points": (point, Filming(WHOLE_COURT, (60, 59.94), spoil=ragged), 0.96),
    "points from unlike cameras": (point, Filming(CROSSED, (240, 30), whole_pixels=True), 0.96),
    "points from slow cameras": (point, Filming(WHOLE_COURT, (30, 25), spoil=near_strays), 0.96),
    "points from opposite ends": (point, Filming(OPPOSITE_ENDS, (60, 60)), 0.96),
}

failures, total, dishonest = [], 0, 0
for name, (play, filming, least_found) in FOUND.items():
    rng = random.Random(name)
    errors = []
    for _ in range(TRIALS):
        ball_at, seconds = play(rng)
        filming.film(filming.calibrate(rng), ball_at, rng, seconds)
        ahead = rng.choice([1, 1000, 1.8e9]) * rng.uniform(-1, 1)
        retime("b.csv", lambda time: time + ahead)
        if found := sync():
            errors.append(abs(found[0] - ahead) / found[1])

    print(f"{name}: {len(errors)} of {TRIALS} found, and the worst is {max(errors):.1f} times its give or take.")
    total += len(errors)
    dishonest += sum(error > 3 for error in errors)
    if len(errors) < least_found * TRIALS:
        failures.append(name)


def another_point(filming, cameras, rng):
    os.rename("a.csv", "first.csv")
    ball_at, seconds = point(rng)
    filming.film(cameras, ball_at, rng, seconds)
    os.rename("first.csv", "a.csv")


def dropped_frame(filming, cameras, rng):
    at = rng.uniform(1, 2)
    retime("b.csv", lambda time: time + (time > at) / 60)


for spoil in [another_point, dropped_frame]:
    rng = random.Random(spoil.__name__)
    filming = Filming(WHOLE_COURT, (60, 60))
    for trial in range(TRIALS):
        cameras, (ball_at, seconds) = filming.calibrate(rng), point(rng)
        filming.film(cameras, ball_at, rng, seconds)
        spoil(filming, cameras, rng)
        if sync():
            failures.append(f"{spoil.__name__}, trial {trial}")

# Among hundreds of shots that only one camera saw, some look alike by chance. They aren't a jump.
rng = random.Random("a short overlap")
rallies = [world.rally(rng)[0] for _ in range(120)]
for trial in range(3):
    rng.shuffle(rallies)
    cameras = Filming(WHOLE_COURT).calibrate(rng)
    for name, camera, start in zip("ab", cameras, [0, 114]):
        times = [start + frame / 120 for frame in range(120 * 120)]
        camera.write_track(f"{name}.csv", lambda t: rallies[int(t / 2)](t % 2), times, NOISE, rng, -start)
    if (found := sync()) != (-114, 0.001):
        failures.append(f"a short overlap, trial {trial}: {found}")

assert not failures and dishonest <= 0.01 * total, (failures, dishonest)
