#!/usr/bin/env python3
"""Films whole rallies, and checks that each bounce gets a call or a NO CALL, however it's hidden.

That has to hold with --at too, for a time that's a little off.
"""
import os
import random
import sys

sys.dont_write_bytecode = True
import world
from layouts import HIGH_VIEW, NEAR_END
from report import read_report
from trials import ORDINARY, PICTURE, Filming, hide

TRIALS = int(os.environ.get("TRIALS", 40))


def players_in_the_way(rows, rng):
    for _ in range(3):
        start = rng.uniform(0, float(rows[-1][0]))
        hide(rows, start, start + rng.uniform(0.05, 0.8))


def patchy(rows, rng):
    for row in rng.sample(rows, len(rows) // 2):
        row[1:] = ["", ""]


def starts_late_and_stops_early(rows, rng):
    seconds = float(rows[-1][0])
    hide(rows, -1, rng.uniform(0, 0.45) * seconds)
    hide(rows, rng.uniform(0.55, 1) * seconds, seconds + 1)


def misses_an_end_bounce(rows, rng):
    """The rows are blank from the start, and to the end. Often that's just enough to hide a bounce."""
    seconds = float(rows[-1][0])
    hide(rows, -1, rng.uniform(0.8, 1.2))
    hide(rows, seconds - rng.uniform(0.2, 0.5), seconds + 1)


def lost_by_the_tracker(stand_in):
    """Three times, the tracker gives `stand_in` of the last pixel for up to half a second."""

    def spoil(rows, rng):
        for _ in range(3):
            last = rng.randrange(len(rows))
            pixel = stand_in(rows[last][1:], rng)
            for row in rows[last + 1 : last + rng.randrange(4, 30)]:
                row[1:] = pixel

    return Filming(HIGH_VIEW, (60, 60), 9, spoil=spoil)


def spans(report):
    """Returns the first and last time that each call or NO CALL stands for."""
    found = []
    for event in report.events:
        if event.gap:
            found.append((event.gap[0] - 0.05, event.gap[1] + 0.05))
        elif event.verdict != "not a bounce":
            slack = 0.25 if event.verdict == "NO CALL" else 0.05
            found.append((event.time - slack, event.time + slack))
    return found


def check_at(result, bounce, at):
    """Calls again with --at, which has to list the bounce, and read as that part of the whole does."""
    result_at = world.run(f"{' '.join(result.args[1:])} --at {at:.6f}s")
    context = (bounce, at, result.stdout, result_at.stdout)
    whole, near = read_report(result.stdout), read_report(result_at.stdout)
    assert any(first <= bounce <= last for first, last in spans(near)), context
    assert result_at.returncode == (1 if any(event.verdict == "NO CALL" for event in near.events) else 0), context
    assert near.head == whole.head, context
    assert near.events == [event for event in whole.events if event in near.events], context

    # Only a NO CALL can stand for more than a moment. The printed times are rounded.
    for event in whole.events:
        away = abs(event.time - at)
        assert event in near.events or away > 0.499, context
        assert event not in near.events or away < 0.501 or event.verdict == "NO CALL", context


FILMINGS = {
    "clean frames": Filming(HIGH_VIEW, (60, 60), 9),
    "whole pixels from fast cameras": Filming(HIGH_VIEW, (240, 240), whole_pixels=True),
    "ordinary cameras": Filming(HIGH_VIEW, (60, 60), 9, timing=ORDINARY),
    "players in the way": Filming(HIGH_VIEW, (60, 60), 9, spoil=players_in_the_way),
    "players in the way of slow cameras": Filming(HIGH_VIEW, (25, 30), 20, spoil=players_in_the_way),
    "players in the way of ordinary cameras": Filming(HIGH_VIEW, (60, 60), 9, timing=ORDINARY, spoil=players_in_the_way),
    "half of the frames lost": Filming(HIGH_VIEW, (30, 30), 17, spoil=patchy),
    "one camera starts late and stops early": Filming(HIGH_VIEW, (60, 60), 9, spoil=starts_late_and_stops_early),
    "both cameras miss the ends": Filming(HIGH_VIEW, (60, 60), 9, spoil=misses_an_end_bounce, spoils_both=True),
    "cameras that drift out of sync": Filming(HIGH_VIEW, (60, 59.7)),
    "the far end out of view": Filming(NEAR_END, (60, 60), 9),
    "a tracker that writes 0,0": lost_by_the_tracker(lambda last, rng: ["0", "0"]),
    "a tracker that sticks": lost_by_the_tracker(lambda last, rng: last),
    "a tracker that picks something else": lost_by_the_tracker(
        lambda last, rng: [f"{rng.uniform(0, size):.2f}" for size in PICTURE]
    ),
}

CLEAN = ["clean frames", "whole pixels from fast cameras", "ordinary cameras"]

# For each bounce. Wrong pixels make dips of their own, which get NO CALL.
MOST_NEEDLESS = {**dict.fromkeys(CLEAN, 0), "a tracker that picks something else": 0.1}

failures = []
for name, filming in FILMINGS.items():
    rng = random.Random(name)
    cameras = filming.calibrate(rng)
    total, lost, needless = 0, 0, 0
    for _ in range(TRIALS):
        ball_at, bounces, strokes, seconds = world.rally(rng)
        result = filming.call(cameras, ball_at, "singles", rng, seconds)
        if not result.stdout:
            assert "no two frames are within" in result.stderr, result.stderr
            continue

        listed = spans(read_report(result.stdout))
        missing = [time for time in bounces if not any(first <= time <= last for first, last in listed)]
        if missing:
            print(f"{name}: nothing for the bounces at {missing}", result.stdout, sep="\n")
        total += len(bounces)
        lost += len(missing)
        for index, time in enumerate(bounces):
            if time not in missing:
                check_at(result, time, time + (0.4 if index % 2 else -0.4))

        # A stroke that's hidden can't be told from a bounce.
        turns = bounces if name in CLEAN else bounces + strokes
        needless += sum(not any(first <= time <= last for time in turns) for first, last in listed)

    print(f"{name}: {lost} of {total} bounces lost, and {needless} listed for no reason.")
    if lost or needless > MOST_NEEDLESS.get(name, 0.05) * total:
        failures.append(name)

assert not failures, failures
