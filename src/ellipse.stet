// The ellipse on the ground in which the ball's centre came down.
import ./court { Micrometres }
import ./proofs/squares { factor_cancels, root_grows, square_is_nonnegative }

pub type Spread = Int where -1_000_000_000_000_000_000 <= it <= 1_000_000_000_000_000_000
pub type Weight = Int where -1000 <= it <= 1000

// The centre is (x, y). The shape is a symmetric matrix in square micrometres, scaled so that the
// ellipse reaches sqrt(xx) either way along x, and sqrt(yy) along y.
pub data Ellipse { x: Micrometres, y: Micrometres, xx: Spread, xy: Spread, yy: Spread }
  where xx > 0, yy > 0, xy * xy < xx * yy

// Whether a point is in the ellipse, or on its edge.
pub spec fn Ellipse.holds(self, x: Int, y: Int) -> Bool {
  dx = x - @x
  dy = y - @y
  @yy * dx * dx - 2 * @xy * dx * dy + @xx * dy * dy <= @xx * @yy - @xy * @xy
}

// Returns true if the whole ellipse is in the half-plane a * x + b * y <= limit.
pub fn Ellipse.stays_within(self, a: Weight, b: Weight, limit: Int) -> Bool {
  claim if result {
    every x: Int, y: Int {
      if @holds(x, y) { a * x + b * y <= limit }
    }
  }

  room = i128(limit) - (a * @x + b * @y)
  reach_squared = i128(@xx) * (a * a) + i128(@xy) * (2 * a * b) + i128(@yy) * (b * b)
  prove every x: Int, y: Int {
    if @holds(x, y) and room >= 0 and reach_squared <= room * room { a * x + b * y <= limit }
  } by {
    within_reach(@xx, @xy, @yy, a, b, x - @x, y - @y, room)
  }

  room >= 0 and reach_squared <= room * room
}

// The Cauchy-Schwarz inequality: no point of an ellipse is farther along (a, b) than its reach.
proof fn within_reach(xx: Int, xy: Int, yy: Int, a: Int, b: Int, dx: Int, dy: Int, room: Int) {
  spec determinant = xx * yy - xy * xy
  spec form = yy * dx * dx - 2 * xy * dx * dy + xx * dy * dy
  spec reach = xx * (a * a) + xy * (2 * a * b) + yy * (b * b)

  require xx > 0, determinant > 0, form <= determinant, room >= 0, reach <= room * room

  claim a * dx + b * dy <= room

  spec along = a * dx + b * dy
  spec across = (xx * a + xy * b) * dy - (xy * a + yy * b) * dx

  // Completing the square shows that the reach isn't negative.
  prove xx * reach == (xx * a + xy * b) * (xx * a + xy * b) + determinant * (b * b)
  square_is_nonnegative(xx * a + xy * b)
  square_is_nonnegative(b)

  // This is Lagrange's identity, in the ellipse's own measure.
  prove reach * form == determinant * (along * along) + across * across
  square_is_nonnegative(across)
  mul_monotonic(form, determinant, reach)
  factor_cancels(along * along, reach, determinant)
  root_grows(along, room)
}

// An ellipse as people describe one. The half-lengths are in micrometres, and the angle is the long
// axis's, in degrees from x toward y.
pub data Axes { long: F64, short: F64, degrees: F64 }

pub fn Ellipse.axes(self) -> Axes {
  (xx, xy, yy) = (F64(@xx), F64(@xy), F64(@yy))
  long_squared = (xx + yy) / 2.0 + ((xx - yy) / 2.0).hypot(xy)
  determinant = F64(i128(@xx) * @yy - i128(@xy) * @xy)
  Axes {
    long: long_squared.sqrt(),
    short: (determinant / long_squared).sqrt(),
    degrees: ((2.0 * xy).atan2(xx - yy) / 2.0).to_degrees(),
  }
}

test "the axes of an upright and of a tilted ellipse" {
  expect Ellipse { x: 0, y: 0, xx: 9, xy: 0, yy: 25 }.axes()
    == Axes { long: 5.0, short: 3.0, degrees: 90.0 }
  expect Ellipse { x: 0, y: 0, xx: 17, xy: -8, yy: 17 }.axes()
    == Axes { long: 5.0, short: 3.0, degrees: -45.0 }
}

test "an ellipse that just reaches a limit stays within it" {
  ellipse = Ellipse { x: 10, y: 20, xx: 9, xy: 0, yy: 25 }
  expect ellipse.stays_within(1, 0, 13) and not ellipse.stays_within(1, 0, 12)
  expect ellipse.stays_within(0, -1, -15) and not ellipse.stays_within(0, -1, -16)
}
