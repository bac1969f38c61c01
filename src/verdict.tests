import math { tau }
import random { Rng }
import vectors { Vec2, vec2 }
import extra/dual { Elementary }
import ./court

const ball = 33_500

fn lines(names: Str) -> court.Lines { court.parse_lines(names) }

fn circle(x: Int, y: Int, radius: Int) -> Ellipse {
  Ellipse { x, y, xx: radius * radius, xy: 0, yy: radius * radius }
}

test "a call needs the whole ellipse on one side, and touching the line is in" {
  boundary = 11_885_000 + ball
  expect judge(circle(0, boundary - 10_000, 10_000), lines("singles"), ball) == :inside
  expect judge(circle(0, boundary - 9999, 10_000), lines("singles"), ball) == :too_close
  expect judge(circle(0, boundary + 10_000, 10_000), lines("singles"), ball) == :too_close
  expect judge(circle(0, boundary + 10_001, 10_000), lines("singles"), ball) == :outside
}

test "only the chosen lines count" {
  tramline = circle(-5_000_000, 0, 10_000)
  expect judge(tramline, lines("singles"), ball) == :outside
  expect judge(tramline, lines("doubles"), ball) == :inside
  expect judge(tramline, lines("right-singles"), ball) == :inside
}

test "a ball that's level with two lines can still miss their corner" {
  bounce = circle(4_115_000 + 30_000, 11_885_000 + 30_000, 2000)
  expect judge(bounce, lines(each("right-singles", "far-baseline")), ball) == :inside
  expect judge(bounce, lines("singles"), ball) == :outside
}

test "an ellipse that covers the whole box is too close" {
  expect judge(circle(2_000_000, 3_000_000, 900_000_000), lines("far-ad"), ball) == :too_close
}

// The model walks around the ellipse and measures each point's distance from the singles court.
test "near a corner, a call is too close only if the ellipse straddles the boundary" (seed: u64) {
  var rng = random.new(seed)
  (right, far) = (each(-1, 1), each(-1, 1))
  for _ in 0..5 {
    x = right * (4_115_000 + rng.between(-30_000, 70_000))
    y = far * (11_885_000 + rng.between(-30_000, 70_000))
    (long, short) = (1000.0 + 40_000.0 * rng.float(), 1000.0 + 5000.0 * rng.float())
    (sin, cos) = (tau * rng.float()).sin_cos()
    distances = List.filled_by(2000, i => {
      (v, u) = (tau * F64(i) / 2000.0).sin_cos()
      wide = (F64(x) + long * u * cos - short * v * sin).abs() - 4_115_000.0
      deep = (F64(y) + long * u * sin + short * v * cos).abs() - 11_885_000.0
      wide.max(0.0).hypot(deep.max(0.0)) - F64(ball)
    })

    [xx, xy, yy] = [
      (long * cos).powi(2) + (short * sin).powi(2),
      (long * long - short * short) * sin * cos,
      (long * sin).powi(2) + (short * cos).powi(2),
    ]
    bounce = Ellipse { x, y, xx: whole(xx), xy: whole(xy), yy: whole(yy) }
    verdict = judge(bounce, lines("singles"), ball)

    // The fan of directions may leave 5 micrometres undecided.
    if distances.all(d => d < -5.0) { expect verdict == :inside }
    if distances.all(d => d > 5.0) { expect verdict == :outside }
    if distances.any(d => d < 0.0) and distances.any(d => d > 1.0) { expect verdict == :too_close }
  }
}

fn whole(x: F64) -> Int { x.round().to_int() else panic("it's finite") }

// The rule book's left, right, near and far edges of each area, in millimetres.
table edges(area: court.Area) -> [Int; 4] {
  :singles    => [-4115, 4115, -11_885, 11_885]
  :doubles    => [-5485, 5485, -11_885, 11_885]
  :far_deuce  => [-4115, 25, 0, 6400]
  :far_ad     => [-25, 4115, 0, 6400]
  :near_deuce => [-25, 4115, -6400, 0]
  :near_ad    => [-4115, 25, -6400, 0]
}

// A point of each line's outside edge, in millimetres, and the direction in which a ball is out.
table edge(line: Line) -> (Int, Int, Vec2<F64>) {
  :far_baseline     => (0, 11_885, vec2(0.0, 1.0))
  :near_baseline    => (0, -11_885, vec2(0.0, -1.0))
  :far_service      => (0, 6400, vec2(0.0, 1.0))
  :near_service     => (0, -6400, vec2(0.0, -1.0))
  :left_doubles     => (-5485, 0, vec2(-1.0, 0.0))
  :right_doubles    => (5485, 0, vec2(1.0, 0.0))
  :left_singles     => (-4115, 0, vec2(-1.0, 0.0))
  :right_singles    => (4115, 0, vec2(1.0, 0.0))
  :left_box_centre  => (25, 0, vec2(1.0, 0.0))
  :right_box_centre => (-25, 0, vec2(-1.0, 0.0))
  :far_box_net      => (0, 0, vec2(0.0, -1.0))
  :near_box_net     => (0, 0, vec2(0.0, 1.0))
}

fn millimetres(x: Int, y: Int) -> Vec2<F64> { vec2(F64(x), F64(y)) * 1000.0 }

// An ellipse's two half-axes, in micrometres.
data Shape { long: Vec2<F64>, short: Vec2<F64> }

fn Shape.drawn(long: F64, short: F64, edit rng: Rng) -> Shape {
  (sin, cos) = (tau * rng.float()).sin_cos()
  Shape { long: vec2(cos, sin) * long, short: vec2(-sin, cos) * short }
}

// Returns the ellipse of this shape whose farthest point in `direction` is `tip`.
fn Shape.reaching(self, tip: Vec2<F64>, direction: Vec2<F64>) -> Ellipse {
  (u, v) = (@long.dot(direction), @short.dot(direction))
  centre = tip - (@long * u + @short * v) / u.hypot(v)
  Ellipse {
    x: whole(centre.x),
    y: whole(centre.y),
    xx: whole(@long.x * @long.x + @short.x * @short.x),
    xy: whole(@long.x * @long.y + @short.x * @short.y),
    yy: whole(@long.y * @long.y + @short.y * @short.y),
  }
}

// Brings an ellipse up to the boundary at `paint`, from inside and then from outside. It has to be
// called when it's `gap` micrometres short, and too close when it's that far over.
fn expect_sharp(
  chosen: [Line],
  radius: Radius,
  paint: Vec2<F64>,
  outward: Vec2<F64>,
  shape: Shape,
  gap: F64,
) {
  (inner, outer) = (paint + outward * (F64(radius) - gap), paint + outward * (F64(radius) + gap))
  expect judge(shape.reaching(inner, outward), chosen, radius) == :inside
  expect judge(shape.reaching(outer, outward), chosen, radius) == :too_close
  expect judge(shape.reaching(outer, -outward), chosen, radius) == :outside
  expect judge(shape.reaching(inner, -outward), chosen, radius) == :too_close
}

test "a line by itself decides any ellipse that's 2 micrometres clear, even far past its ends" (
  seed: u64,
  radius: Radius,
) {
  var rng = random.new(seed)
  for line in Line.all {
    (x, y, outward) = edge(line)
    paint = millimetres(x, y) + vec2(outward.y, outward.x) * F64(rng.between(-30, 30) * 1_000_000)
    shape = Shape.drawn(1000.0 + 3e6 * rng.float(), 1000.0 + 50_000.0 * rng.float(), edit rng)
    expect_sharp([line], radius, paint, outward, shape, 2.0)
  }
}

test "each side of each area decides an ellipse that's 2 micrometres clear" (
  seed: u64,
  radius: Radius,
) {
  var rng = random.new(seed)
  area = court.Area.all[rng.below(court.Area.all.size)]
  [left, right, near, far] = edges(area)
  (x, y) = (rng.between(left + 1500, right - 1500), rng.between(near + 1500, far - 1500))
  for (paint, outward) in [
    (millimetres(left, y), vec2(-1.0, 0.0)),
    (millimetres(right, y), vec2(1.0, 0.0)),
    (millimetres(x, near), vec2(0.0, -1.0)),
    (millimetres(x, far), vec2(0.0, 1.0)),
  ] {
    shape = Shape.drawn(1000.0 + 700_000.0 * rng.float(), 1000.0 + 50_000.0 * rng.float(), edit rng)
    expect_sharp(area.lines, radius, paint, outward, shape, 2.0)
  }
}

// Returns each corner of an area, with a drawn direction that points out from it.
fn corners(area: court.Area, edit rng: Rng) -> List<(Vec2<F64>, Vec2<F64>)> {
  [left, right, near, far] = edges(area)
  (sin, cos) = (tau / 4.0 * rng.float()).sin_cos()
  [
    (millimetres(left, near), vec2(-cos, -sin)),
    (millimetres(left, far), vec2(-cos, sin)),
    (millimetres(right, near), vec2(cos, -sin)),
    (millimetres(right, far), vec2(cos, sin)),
  ]
}

// These ellipses are everywhere more curved than the corner, so they can touch it from inside.
test "each corner of each area decides a small ellipse that's 2 micrometres clear" (seed: u64) {
  var rng = random.new(seed)
  area = court.Area.all[rng.below(court.Area.all.size)]
  for (paint, outward) in corners(area, edit rng) {
    shape = Shape.drawn(5000.0 + 7000.0 * rng.float(), 5000.0, edit rng)
    expect_sharp(area.lines, rng.between(30_000, 100_000), paint, outward, shape, 2.0)
  }
}

// The fan's directions are up to 0.002 radians apart, which matters more for a longer ellipse.
test "an ellipse is out if it clears a corner by a thousandth of its long half-axis" (
  seed: u64,
  radius: Radius,
) {
  var rng = random.new(seed)
  area = court.Area.all[rng.below(court.Area.all.size)]
  for (paint, outward) in corners(area, edit rng) {
    long = 5000.0 * F64(400).pow(rng.float())

    // Lying broadside to the corner is the hardest case for the fan.
    broadside = Shape { long: vec2(-outward.y, outward.x) * long, short: outward * 1000.0 }
    for shape in [broadside, Shape.drawn(long, 1000.0 + 4000.0 * rng.float(), edit rng)] {
      clear = shape.reaching(paint + outward * (F64(radius) + long / 1000.0), -outward)
      over = shape.reaching(paint + outward * (F64(radius) - 2.0), -outward)
      expect judge(clear, area.lines, radius) == :outside
      if radius >= 2 { expect judge(over, area.lines, radius) == :too_close }
    }
  }
}
