#!/usr/bin/env python3
"""Syncs and calls ten minutes of play at 240 frames a second, and then half a minute of pure noise."""
import random
import sys

sys.dont_write_bytecode = True
import world
from layouts import BEHIND
from report import read_report
from trials import retime

SHOTS, SHOT_SECONDS, RATE = 1000, 0.6, 240

rng = random.Random(1)
cameras = dict(zip("ab", BEHIND.cameras(rng)))
spots = [(rng.uniform(-4.5, 4.5), rng.uniform(-12.3, -8)) for _ in range(SHOTS)]
shots = [world.shot(x, y, [rng.uniform(-3, 3), -20, -6], 0.2) for x, y in spots]


def ball_at(time):
    index, within = divmod(time, SHOT_SECONDS)
    return shots[int(index)](min(within, 0.599))


times = [frame / RATE for frame in range(round(SHOTS * SHOT_SECONDS * RATE))]
for name, camera in cameras.items():
    world.calibrate(camera, f"{name}.json", 0.5, rng)
    camera.write_track(f"{name}.csv", ball_at, times, 0.5, rng)

command = "call a.json a.csv b.json b.csv --lines singles --pixel-error 0.5"
result = world.run(command)
calls = read_report(result.stdout).calls
assert result.returncode == 0 and len(calls) == SHOTS, (result.stderr, len(calls))
for (x, y), call in zip(spots, calls):
    assert call.verdict != ("OUT" if world.margin("singles", x, y) >= 0 else "IN"), (x, y, call)
    assert call.ellipse.radii(x, y) < 2, (x, y, call)

retime("b.csv", lambda time: time + 3600.25)
found = world.run(f"{command} --clock-offset auto")
assert found.stdout == "Camera B's clock is 3600.250 s ahead of camera A's, give or take 1 ms.\n" + result.stdout, found.stderr

for name, camera in cameras.items():
    camera.write_track(f"{name}.csv", lambda _: [0, -10, 0.1], times[: 30 * RATE], 30, rng)

result = world.run(command)
assert result.returncode == 1 and not read_report(result.stdout).calls, result.stderr

result = world.run(f"{command} --clock-offset auto")
assert result.returncode == 1 and "no clock offset" in result.stderr and not result.stdout, result
