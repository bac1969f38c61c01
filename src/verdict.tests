import math { tau }
import random
import extra/dual { Elementary }
import ./court

const ball = 33_500

fn lines(names: Str) -> court.Lines { court.parse_lines(names) else panic("those are lines") }

fn circle(x: Int, y: Int, radius: Int) -> Ellipse {
  Ellipse { x, y, xx: radius * radius, xy: 0, yy: radius * radius }
}

test "a call needs the whole ellipse on one side, and touching the line is in" {
  boundary = 11_885_000 + ball
  expect judge(circle(0, boundary - 10_000, 10_000), lines("singles"), ball) == :inside
  expect judge(circle(0, boundary - 9999, 10_000), lines("singles"), ball) == :too_close
  expect judge(circle(0, boundary + 10_000, 10_000), lines("singles"), ball) == :too_close
  expect judge(circle(0, boundary + 10_001, 10_000), lines("singles"), ball) == :outside
}

test "only the chosen lines count" {
  tramline = circle(-5_000_000, 0, 10_000)
  expect judge(tramline, lines("singles"), ball) == :outside
  expect judge(tramline, lines("doubles"), ball) == :inside
  expect judge(tramline, lines("right-singles"), ball) == :inside
}

test "a ball that's level with two lines can still miss their corner" {
  bounce = circle(4_115_000 + 30_000, 11_885_000 + 30_000, 2000)
  expect judge(bounce, lines(each("right-singles", "far-baseline")), ball) == :inside
  expect judge(bounce, lines("singles"), ball) == :outside
}

test "an ellipse that covers the whole box is too close" {
  expect judge(circle(2_000_000, 3_000_000, 900_000_000), lines("far-ad"), ball) == :too_close
}

// The model walks around the ellipse and measures each point's distance from the singles court.
test "near a corner, a call is too close only if the ellipse straddles the boundary" (seed: u64) {
  var rng = random.new(seed)
  (right, far) = (each(-1, 1), each(-1, 1))
  for _ in 0..5 {
    x = right * (4_115_000 + rng.between(-30_000, 70_000))
    y = far * (11_885_000 + rng.between(-30_000, 70_000))
    (long, short) = (1000.0 + 40_000.0 * rng.float(), 1000.0 + 5000.0 * rng.float())
    (sin, cos) = (tau * rng.float()).sin_cos()
    distances = List.filled_by(2000, i => {
      (v, u) = (tau * F64(i) / 2000.0).sin_cos()
      wide = (F64(x) + long * u * cos - short * v * sin).abs() - 4_115_000.0
      deep = (F64(y) + long * u * sin + short * v * cos).abs() - 11_885_000.0
      wide.max(0.0).hypot(deep.max(0.0)) - F64(ball)
    })

    [xx, xy, yy] = [
      (long * cos).powi(2) + (short * sin).powi(2),
      (long * long - short * short) * sin * cos,
      (long * sin).powi(2) + (short * cos).powi(2),
    ]
    bounce = Ellipse { x, y, xx: whole(xx), xy: whole(xy), yy: whole(yy) }
    verdict = judge(bounce, lines("singles"), ball)

    // The fan of directions may leave 5 micrometres undecided.
    if distances.all(d => d < -5.0) { expect verdict == :inside }
    if distances.all(d => d > 5.0) { expect verdict == :outside }
    if distances.any(d => d < 0.0) and distances.any(d => d > 1.0) { expect verdict == :too_close }
  }
}

fn whole(x: F64) -> Int { x.round().to_int() else panic("it's finite") }
