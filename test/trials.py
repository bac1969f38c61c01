"""Films a ball with a pair of cameras, spoils the frames if asked to, and has the program call it."""
from dataclasses import dataclass
from typing import Callable

import world
from layouts import BEHIND, Layout

NOISE = 0.5
PICTURE = (world.WIDTH, world.HEIGHT)


@dataclass(frozen=True)
class Stated:
    """Timing that the program is told about. The shutters don't roll."""

    clock_error: float  # The standard deviation of the offset between the clocks, in milliseconds.

    def options(self):
        return [f"--clock-error {self.clock_error}ms"]

    def draw(self, rng):
        """Returns how far B's clock is ahead, and how long the shutters take to roll, in seconds."""
        return rng.gauss(0, self.clock_error / 1000) if self.clock_error else 0, 0


@dataclass(frozen=True)
class Unstated:
    """How ordinary cameras keep time, in milliseconds. The program is left to use its default."""

    apart: float = 0  # Either clock may be the one that's ahead.
    roll: float = 0  # From each picture's top row to its bottom one.

    def options(self):
        return []

    def draw(self, rng):
        return rng.choice([-1, 1]) * self.apart / 1000, self.roll / 1000


LOCKED = Stated(clock_error=0)
ORDINARY = Unstated(apart=1, roll=8)


@dataclass
class Filming:
    layout: Layout = BEHIND
    rates: tuple = (120, 120)  # Each camera's frames a second.
    tolerance: int = 5  # In milliseconds.
    timing: Stated | Unstated = LOCKED
    spoil: Callable = None  # Changes the rows of one camera's track.
    spoils_both: bool = False  # Whether `spoil` changes the other camera's track too.
    whole_pixels: bool = False  # Whether the tracks' only error is that they're rounded.
    own_clocks: bool = False  # Whether B's clock is up to a day off too, and `call` has to find that.

    def calibrate(self, rng):
        """Returns two fresh cameras, and saves their calibrations."""
        cameras = self.layout.cameras(rng)
        for name, camera in zip("ab", cameras):
            world.calibrate(camera, f"{name}.json", NOISE, rng)
        return cameras

    def call(self, cameras, ball_at, lines, rng, seconds=0.55):
        options = [f"--lines {lines} --pixel-error {NOISE} --sync-tolerance {self.tolerance}ms", *self.timing.options()]
        apart, roll = self.timing.draw(rng)
        self.film(cameras, ball_at, rng, seconds, apart, roll)
        if self.own_clocks:
            ahead = rng.uniform(-86400, 86400)
            retime("b.csv", lambda time: time + ahead)
            options.append("--clock-offset auto")
        return world.run(f"call a.json a.csv b.json b.csv {' '.join(options)}")

    def film(self, cameras, ball_at, rng, seconds, apart=0, roll=0):
        for name, camera, rate, offset in zip("ab", cameras, self.rates, [0, apart]):
            phase = rng.random()
            times = [round((frame + phase) / rate, 6) for frame in range(int((seconds - roll) * rate))]
            camera.write_track(f"{name}.csv", ball_at, times, 0 if self.whole_pixels else NOISE, rng, offset, roll)
            if self.whole_pixels:
                edit_track(f"{name}.csv", round_pixels, rng)
        if self.spoil:
            for path in ["a.csv", "b.csv"] if self.spoils_both else [rng.choice(["a.csv", "b.csv"])]:
                edit_track(path, self.spoil, rng)


def edit_track(path, edit, rng):
    with open(path) as file:
        header, *rows = [line.strip().split(",") for line in file]
    edit(rows, rng)
    with open(path, "w") as file:
        file.writelines(",".join(row) + "\n" for row in [header, *rows])


def retime(path, clock):
    def edit(rows, _):
        for row in rows:
            row[0] = f"{clock(float(row[0])):.6f}"

    edit_track(path, edit, None)


def round_pixels(rows, rng):
    for row in rows:
        row[1:] = [cell and str(round(float(cell))) for cell in row[1:]]


def hide(rows, start, end):
    for row in rows:
        if start < float(row[0]) < end:
            row[1:] = ["", ""]


def long_gap(rows, rng):
    """Hides the ball for up to a quarter of a second, just before, during or just after its turn."""
    length = rng.uniform(0.05, 0.25)
    start = rng.uniform(0.25 - length, 0.33)
    hide(rows, start, start + length)


def cut_short(rows, rng):
    """Ends the track just after the turn."""
    hide(rows, rng.uniform(0.31, 0.33), 1)


def near_strays(rows, rng):
    """Misplaces the ball by up to 12 pixels, in one frame in 16."""
    for row in rng.sample(rows, len(rows) // 16):
        if row[1]:
            row[1:] = [f"{min(abs(float(cell) + rng.uniform(-12, 12)), size):.2f}" for cell, size in zip(row[1:], PICTURE)]


def wild_strays(rows, rng):
    """Mistakes something anywhere in the picture for the ball, in one frame in 16."""
    for row in rng.sample(rows, len(rows) // 16):
        row[1:] = [f"{rng.uniform(0, size):.2f}" for size in PICTURE]
