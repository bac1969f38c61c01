"""A simulated court for the scripts, which shares no code with the program."""
import math
import os
import subprocess

BALL_RADIUS = 0.0335
TICK = 0.0005
WIDTH, HEIGHT = 1920, 1080

ACROSS = {"far-baseline": 11.885, "far-service": 6.4, "near-service": -6.4, "near-baseline": -11.885}
ALONG = {"left-doubles": -5.485, "left-singles": -4.115, "centre": 0, "right-singles": 4.115, "right-doubles": 5.485}

# The left, right, near and far edges. A service box includes the centre line.
AREAS = {
    "singles": (-4.115, 4.115, -11.885, 11.885),
    "doubles": (-5.485, 5.485, -11.885, 11.885),
    "far-deuce": (-4.115, 0.025, 0, 6.4),
    "far-ad": (-0.025, 4.115, 0, 6.4),
    "near-deuce": (-0.025, 4.115, -6.4, 0),
    "near-ad": (-4.115, 0.025, -6.4, 0),
}


def add(a, b, times=1.0):
    return [p + q * times for p, q in zip(a, b)]


def dot(a, b):
    return sum(p * q for p, q in zip(a, b))


def cross(a, b):
    return [a[1] * b[2] - a[2] * b[1], a[2] * b[0] - a[0] * b[2], a[0] * b[1] - a[1] * b[0]]


def unit(a):
    return [p / math.sqrt(dot(a, a)) for p in a]


class Camera:
    def __init__(self, at, target, focal, rng):
        self.at, self.focal = at, focal
        self.forward = unit(add(target, at, -1))
        self.right = unit(cross(self.forward, [rng.gauss(0, 0.02), 0, 1]))
        self.down = cross(self.forward, self.right)
        self.centre = (WIDTH / 2 + rng.gauss(0, 20), HEIGHT / 2 + rng.gauss(0, 20))
        self.k1, self.k2 = rng.uniform(-0.2, 0.05), rng.uniform(0, 0.05)

    def project(self, point):
        """Returns the point's exact x and y, and whether it's where the lens can see it."""
        offset = add(point, self.at, -1)
        depth = dot(offset, self.forward)
        u, v = dot(offset, self.right) / depth, dot(offset, self.down) / depth
        r2 = u * u + v * v
        scale = self.focal * (1 + self.k1 * r2 + self.k2 * r2 * r2)
        return self.centre[0] + u * scale, self.centre[1] + v * scale, depth > 0 and r2 < 1

    def see(self, point, noise, rng):
        """Returns the point's x and y cells, which are blank if it's out of view."""
        x, y, is_ahead = self.project(point)
        x, y = x + rng.gauss(0, noise), y + rng.gauss(0, noise)
        return f"{x:.2f},{y:.2f}" if is_ahead and 0 <= x <= WIDTH and 0 <= y <= HEIGHT else ","

    def write_marks(self, path, noise, rng):
        with open(path, "w") as file:
            file.write("mark,x,y\n")
            for across, y in ACROSS.items():
                for along, x in ALONG.items():
                    if "baseline" in across or "doubles" not in along:
                        file.write(f"{across}/{along},{self.see([x, y, 0], noise, rng)}\n")

    def write_track(self, path, ball_at, times, noise, rng, clock_offset=0, roll=0):
        """The shutter takes the top row at each of the times, and the bottom one `roll` seconds later."""
        with open(path, "w") as file:
            file.write("time,x,y\n")
            for time in times:
                row = self.project(ball_at(time))[1]
                taken = time + roll * row / HEIGHT if 0 <= row <= HEIGHT else time
                file.write(f"{time + clock_offset:.6f},{self.see(ball_at(taken), noise, rng)}\n")


def advance(at, velocity, spin, step):
    """Returns the next place and velocity, under gravity, drag and the lift of a spin vector."""
    air = add(cross(spin, velocity), velocity, -0.55)
    change = add([0, 0, -9.81], air, 0.036 * math.sqrt(dot(velocity, velocity)))
    return add(at, add(velocity, change, step / 2), step), add(velocity, change, step)


def fly(at, velocity, spin, step):
    """Returns 0.3 s of flight."""
    points = [at]
    for _ in range(600):
        at, velocity = advance(at, velocity, spin, step)
        points.append(at)
    return points


def shot(x, y, velocity, topspin, sidespin=0.0):
    """Returns the ball's place by time, from 0 to 0.6 s. It touches down at (x, y) at 0.3 s."""
    landing, ground = [x, y, BALL_RADIUS], [velocity[0], velocity[1], 0]
    axis = unit([-velocity[1], velocity[0], 0])
    points = fly(landing, velocity, add([0, 0, sidespin], axis, topspin), -TICK)[::-1]
    contact = 9 * TICK
    for tick in range(1, 9):
        part = tick / 9
        squash = [0, 0, velocity[2] * contact / math.pi * math.sin(math.pi * part)]
        points.append(add(add(landing, squash), ground, contact * part * (1 - 0.15 * part)))
    rebound = add([0, 0, -0.75 * velocity[2]], ground, 0.7)
    points += fly(add(landing, ground, 0.85 * contact), rebound, [0.25 * p for p in axis], TICK)
    return path(points)


def deflection(at, before, after):
    """Like `shot`, for a ball whose velocity changes in the air, as it does at a racket or the net."""
    points = fly(at, before, [0, 0, 0], -TICK)[::-1] + fly(at, after, [0, 0, 0], TICK)[1:]
    assert all(z > BALL_RADIUS for _, _, z in points), "it touches the ground"
    return path(points)


def blocked(ball_at, struck, velocity):
    """Has a racket give a shot a new velocity at the time `struck`, after which it's left to bounce.

    Returns the ball's place by time, from 0 to 1.2 s, and the times of those later bounces.
    """
    points, bounces = [ball_at(tick * TICK) for tick in range(round(struck / TICK))], []
    while len(points) < 1.2 / TICK:
        at, velocity = advance(points[-1], velocity, [0, 0, 0], TICK)
        points.append(at)
        if at[2] <= BALL_RADIUS and velocity[2] < 0:
            bounces.append((len(points) - 1) * TICK)
            velocity = [0.6 * velocity[0], 0.6 * velocity[1], -0.75 * velocity[2]]
    return path(points), bounces


def rally(rng):
    """Returns the ball's place by time, the times of its bounces and strokes, and how many seconds it's known for.

    There are three strokes, from drives to lobs. Some are volleyed, and the last bounces twice.
    """
    end = rng.choice([-1, 1])
    points, bounces, strokes = [[rng.uniform(-3, 3), 10 * end, rng.uniform(1, 2.5)]], [], []

    def play(velocity, spin, seconds=math.inf, down_to=BALL_RADIUS):
        last = len(points) + seconds / TICK
        while len(points) < last and (velocity[2] > 0 or points[-1][2] > down_to):
            at, velocity = advance(points[-1], velocity, spin, TICK)
            points.append(at)
        return velocity

    def rebound(velocity):
        bounces.append((len(points) - 1) * TICK)
        return [0.6 * velocity[0], 0.6 * velocity[1], -0.75 * velocity[2]]

    for is_last in [False, False, True]:
        strokes.append((len(points) - 1) * TICK)
        end, seconds = -end, rng.uniform(0.7, 1.5)
        target = [rng.uniform(-3, 3), end * rng.uniform(6, 10), 4.9 * seconds**2]
        velocity = [distance / seconds for distance in add(target, points[-1], -1)]
        spin = add([0, 0, 0], unit([-velocity[1], velocity[0], 0]), rng.uniform(-0.1, 0.2))
        if is_last:
            play(rebound(play(rebound(play(velocity, spin)), spin)), spin, 0.2)
        elif rng.random() < 0.3:
            play(velocity, spin, down_to=rng.uniform(0.2, 1.5))
        else:
            play(rebound(play(velocity, spin)), spin, rng.uniform(0.25, 0.5))
    return path(points), bounces, strokes, (len(points) - 2) * TICK


def path(points):
    def ball_at(time):
        tick, part = divmod(time / TICK, 1)
        first, second = points[int(tick)], points[int(tick) + 1]
        return add(first, add(second, first, -1), part)

    return ball_at


def margin(area, x, y):
    """Returns by how many metres the ball's footprint reaches the area."""
    left, right, near, far = AREAS[area]
    wide, long = max(left - x, x - right), max(near - y, y - far)
    return BALL_RADIUS - (math.hypot(wide, long) if wide > 0 and long > 0 else max(wide, long))


def run(command):
    return subprocess.run([os.environ["PROGRAM"], *command.split()], capture_output=True, encoding="utf-8")


def calibrate(camera, name, noise, rng):
    camera.write_marks("marks.csv", noise, rng)
    result = run(f"calibrate marks.csv --width {WIDTH} --height {HEIGHT} --pixel-error {noise} -o {name}")
    assert result.returncode == 0, result.stderr
