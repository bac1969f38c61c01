#!/usr/bin/env python3
"""Checks that a shot's first bounce, which decides the point, gets a call or a NO CALL of its own.

That has to hold whatever the ball does next, and however little of the bounce the frames show.
"""
import math
import os
import random
import sys

sys.dont_write_bytecode = True
import world
from layouts import CROSSED, WHOLE_COURT
from report import read_report
from scoring import shot_to
from trials import ORDINARY, Filming, hide

TRIALS = int(os.environ.get("TRIALS", 60))
STRUCK, TOUCHDOWN = 0.15, 0.3


def blocked(end):
    """The ball lands out, and a racket stops it within 50 ms. It drops back toward the court."""

    def play(rng):
        shot = shot_to(rng.uniform(-3, 3), end * rng.uniform(12, 12.4), (8, 30), rng)
        back = [rng.uniform(-1, 1), -end * rng.uniform(2, 7), rng.uniform(-1, 1.5)]
        ball_at, later = world.blocked(shot, TOUCHDOWN + rng.uniform(0.015, 0.05), back)
        return ball_at, later[0], later[0] + 0.15

    return play


def volleyed(rng):
    """The ball is rising or level until a racket sends it down, at STRUCK."""
    shot = shot_to(rng.uniform(-3, 3), -rng.uniform(4, 8), (8, 20), rng)
    before = [0, rng.uniform(5, 15), rng.uniform(0, 2)]
    return lambda t: shot(t) if t > STRUCK else world.add(shot(STRUCK), before, t - STRUCK), math.inf, 0.42


def hit_down(rng):
    """A racket sends the ball back and down, 0.1 s after its bounce."""
    shot = shot_to(rng.uniform(-3, 3), -rng.uniform(6, 10), (8, 20), rng)
    ball_at, later = world.blocked(shot, TOUCHDOWN + 0.1, [0, rng.uniform(5, 15), -rng.uniform(2, 5)])
    return ball_at, later[0], 0.7


def smashed(rng):
    velocity = [rng.uniform(-3, 3), -rng.uniform(15, 30), -rng.uniform(20, 35)]
    return world.shot(rng.uniform(-3, 3), -rng.uniform(3, 9), velocity, 0.0), math.inf, 0.45


def misses(count):
    """Loses that many frames in a row, among which the ball lands."""

    def spoil(rows, rng):
        first = sum(float(row[0]) < TOUCHDOWN for row in rows) - rng.randint(0, count)
        for row in rows[first : first + count]:
            row[1:] = ["", ""]

    return spoil


def lost_at_the_racket(rows, rng):
    hide(rows, STRUCK, 1)


def found_at_the_racket(rows, rng):
    hide(rows, -1, TOUCHDOWN + 0.1)


def behind_the_racket(rows, rng):
    hide(rows, TOUCHDOWN - rng.uniform(0.01, 0.06), TOUCHDOWN + rng.uniform(0.02, 0.06))


def is_about_first_bounce(event, next_bounce):
    """Whether it's a call or a NO CALL that's plainly about the first bounce, and not the next.

    But one NO CALL will do for two bounces that are too close together for the frames to tell apart.
    """
    if event.gap:
        return event.gap[0] - 0.01 <= TOUCHDOWN <= event.gap[1] + 0.01
    if event.verdict == "NO CALL":
        is_for_both = next_bounce <= TOUCHDOWN + 0.125 and abs(event.time - next_bounce) <= 0.02
        return is_for_both or TOUCHDOWN - 0.1 <= event.time <= min(TOUCHDOWN + 0.1, next_bounce - 0.01)
    return event.verdict != "not a bounce" and abs(event.time - TOUCHDOWN) <= 0.02


# Each play returns the ball's path, the time of its next bounce, and how long it's filmed for.
CASES = {
    "blocked, with slow cameras": (blocked(-1), Filming(rates=(30, 30), tolerance=17)),
    "blocked, with ordinary cameras": (blocked(-1), Filming(rates=(60, 60), tolerance=9, timing=ORDINARY)),
    "blocked, with fast cameras": (blocked(-1), Filming(CROSSED, (240, 240))),
    "blocked at the far end": (blocked(1), Filming(WHOLE_COURT, (60, 60), 9, timing=ORDINARY)),
    "blocked, and hidden by the racket": (blocked(-1), Filming(spoil=behind_the_racket)),
    "a volley that one camera loses": (volleyed, Filming(WHOLE_COURT, spoil=lost_at_the_racket)),
    "a volley that both cameras lose": (volleyed, Filming(WHOLE_COURT, spoil=lost_at_the_racket, spoils_both=True)),
    "a ball that's only found once it's returned": (hit_down, Filming(spoil=found_at_the_racket)),
    "a smash with two frames missing": (smashed, Filming(WHOLE_COURT, (60, 60), 9, spoil=misses(2))),
    "a smash with five frames missing": (smashed, Filming(WHOLE_COURT, timing=ORDINARY, spoil=misses(5))),
    "a smash with slow cameras": (smashed, Filming(WHOLE_COURT, (20, 20), 25)),
}

failures = []
for name, (play, filming) in CASES.items():
    rng = random.Random(name)
    cameras = filming.calibrate(rng)
    lost = 0
    for _ in range(TRIALS):
        ball_at, next_bounce, seconds = play(rng)
        output = filming.call(cameras, ball_at, "singles", rng, seconds).stdout
        if not any(is_about_first_bounce(event, next_bounce) for event in read_report(output).events):
            lost += 1
            print(f"{name}: nothing for the first bounce. The next is at {next_bounce:.3f} s.", output, sep="\n")

    print(f"{name}: {lost} of {TRIALS} first bounces lost.")
    if lost:
        failures.append(name)

assert not failures, failures
