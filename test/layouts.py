"""Where the two cameras stand, in the scripts' simulations. Places are in metres, on the court's axes."""
import math
from dataclasses import dataclass

import world


@dataclass(frozen=True)
class Stand:
    at: list
    target: list


@dataclass(frozen=True)
class Layout:
    a: Stand
    b: Stand
    focal: float = 1450  # In pixels.

    def cameras(self, rng):
        """Returns two cameras with fresh lenses."""
        return [world.Camera(stand.at, stand.target, self.focal, rng) for stand in [self.a, self.b]]


# These are aimed at the near end.
BEHIND = Layout(Stand(at=[-7, -19, 6], target=[0, -11, 0]), Stand(at=[7, -19, 6], target=[0, -11, 0]))
BESIDE = Layout(Stand(at=[-14, -5, 5], target=[0, -9, 0]), Stand(at=[14, -6, 5], target=[0, -9, 0]), focal=1500)
CROSSED = Layout(Stand(at=[-15, -11, 4], target=[0, -9, 0]), Stand(at=[1, -24, 5], target=[0, -8, 0]), focal=1600)

# These see the whole court from behind the near baseline. The second also sees the air above it,
# except for the top of a lob.
WHOLE_COURT = Layout(Stand(at=[-7, -19, 6], target=[0, -5, 0]), Stand(at=[7, -19, 6], target=[0, -5, 0]))
HIGH_VIEW = Layout(Stand(at=[-7, -24, 6], target=[0, -3, 0]), Stand(at=[7, -24, 6], target=[0, -3, 0]))

# Camera B sees the near end, and loses the ball soon after the net.
NEAR_END = Layout(HIGH_VIEW.a, Stand(at=[16, -9, 5], target=[0, -9, 0]))

# From these, the ball's flight says little about the time.
OPPOSITE_ENDS = Layout(Stand(at=[0, -24, 6], target=[0, -3, 0]), Stand(at=[0, 24, 6], target=[0, 3, 0]))
ONE_POLE = Layout(Stand(at=[0, -22, 3], target=[0, -6, 0]), Stand(at=[0, -22, 8], target=[0, -6, 0]))

# The court fills each picture, so a ball at either end is high in one and low in the other.
ZOOMED_ENDS = Layout(Stand(at=[0, -22, 9], target=[0, -5, 0]), Stand(at=[0, 22, 9], target=[0, 5, 0]), focal=1900)


class Anywhere:
    """Each pair of cameras stands somewhere new around the court."""

    def cameras(self, rng):
        bearing, focal = rng.uniform(0, math.tau), rng.uniform(1200, 2000)
        a = viewpoint(bearing, focal, rng)
        b = viewpoint(bearing + rng.uniform(0.6, 5.7), focal, rng)
        return Layout(a, b, focal).cameras(rng)


def viewpoint(bearing, focal, rng):
    """Returns a stand from which the near end is in view, at any height in the picture."""
    while True:
        away = rng.uniform(14, 30)
        at = [away * math.sin(bearing), away * math.cos(bearing) - 6, rng.uniform(4, 12)]
        target = [rng.uniform(-6, 6), rng.uniform(-16, 6), rng.uniform(-5, 5)]
        camera = world.Camera(at, target, focal, rng)
        corners = [camera.project([x, y, 0]) for x in [-5.5, 5.5] for y in [-12, -6]]
        if all(is_ahead and 70 < x < world.WIDTH - 70 and 70 < y < world.HEIGHT - 70 for x, y, is_ahead in corners):
            return Stand(at, target)
