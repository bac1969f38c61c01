// The ellipse on the ground in which the ball's centre came down.
import ./court { Micrometres }
import ./proofs/squares { factor_cancels, root_grows, square_is_nonnegative }

pub type Spread = Int where -1_000_000_000_000_000_000 <= it <= 1_000_000_000_000_000_000
pub type Weight = Int where -1000 <= it <= 1000

// The centre is (x, y). The shape is a symmetric matrix in square micrometres, scaled so that the
// ellipse reaches sqrt(xx) either way along x, and sqrt(yy) along y.
pub data Ellipse { x: Micrometres, y: Micrometres, xx: Spread, xy: Spread, yy: Spread }
  where xx > 0, yy > 0, xy * xy < xx * yy

// Whether a point is in the ellipse, or on its edge.
pub spec fn Ellipse.holds(self, x: Int, y: Int) -> Bool {
  dx = x - @x
  dy = y - @y
  @yy * dx * dx - 2 * @xy * dx * dy + @xx * dy * dy <= @xx * @yy - @xy * @xy
}

// The point (x / parts, y / parts). A thin ellipse can cross a line between whole micrometres.
pub spec data Point { x: Int, y: Int, parts: Int }

pub spec fn Ellipse.has(self, point: Point) -> Bool {
  dx = point.x - @x * point.parts
  dy = point.y - @y * point.parts
  point.parts > 0
    and @yy * dx * dx - 2 * @xy * dx * dy + @xx * dy * dy
      <= (@xx * @yy - @xy * @xy) * (point.parts * point.parts)
}

// Returns whether the whole ellipse is in the half-plane a * x + b * y <= limit.
pub fn Ellipse.stays_within(self, a: Weight, b: Weight, limit: Int) -> Bool {
  claim if result {
    every x: Int, y: Int {
      if @holds(x, y) { a * x + b * y <= limit }
    }
  }

  claim if not result {
    any point: Point {
      @has(point) and a * point.x + b * point.y > limit * point.parts
    }
  }

  room = i128(limit) - (a * @x + b * @y)
  reach_squared = i128(@xx) * (a * a) + i128(@xy) * (2 * a * b) + i128(@yy) * (b * b)
  prove every x: Int, y: Int {
    if @holds(x, y) and room >= 0 and reach_squared <= room * room { a * x + b * y <= limit }
  } by {
    within_reach(@xx, @xy, @yy, a, b, x - @x, y - @y, room)
  }

  proof reaches_past(self, a, b, limit)
  room >= 0 and reach_squared <= room * room
}

// The Cauchy-Schwarz inequality: no point of an ellipse is farther along (a, b) than its reach.
proof fn within_reach(xx: Int, xy: Int, yy: Int, a: Int, b: Int, dx: Int, dy: Int, room: Int) {
  spec determinant = xx * yy - xy * xy
  spec form = yy * dx * dx - 2 * xy * dx * dy + xx * dy * dy
  spec reach = xx * (a * a) + xy * (2 * a * b) + yy * (b * b)

  require xx > 0, determinant > 0, form <= determinant, room >= 0, reach <= room * room

  claim a * dx + b * dy <= room

  spec along = a * dx + b * dy
  spec across = (xx * a + xy * b) * dy - (xy * a + yy * b) * dx

  // Completing the square shows that the reach isn't negative.
  prove xx * reach == (xx * a + xy * b) * (xx * a + xy * b) + determinant * (b * b)
  square_is_nonnegative(xx * a + xy * b)

  // This is Lagrange's identity, in the ellipse's own measure.
  prove reach * form == determinant * (along * along) + across * across
  square_is_nonnegative(across)
  mul_monotonic(form, determinant, reach)
  factor_cancels(along * along, reach, determinant)
  root_grows(along, room)
}

// An ellipse that reaches farther than the room it has holds a point past the limit. That's its
// centre, or else a point on the way from there to its tip.
proof fn reaches_past(ellipse: Ellipse, a: Int, b: Int, limit: Int) {
  spec room = limit - (a * ellipse.x + b * ellipse.y)
  spec reach = ellipse.xx * (a * a) + ellipse.xy * (2 * a * b) + ellipse.yy * (b * b)

  claim if room < 0 or reach > room * room {
    any point: Point {
      ellipse.has(point) and a * point.x + b * point.y > limit * point.parts
    }
  }

  if room < 0 {
    spec centre = Point { x: ellipse.x, y: ellipse.y, parts: 1 }
    prove ellipse.has(centre) and a * centre.x + b * centre.y > limit * centre.parts
  } else if reach > room * room {
    spec share = max(2 * room, 1)
    spec parts = reach + room * room
    spec dx = share * (ellipse.xx * a + ellipse.xy * b)
    spec dy = share * (ellipse.xy * a + ellipse.yy * b)
    spec point = Point { x: ellipse.x * parts + dx, y: ellipse.y * parts + dy, parts }
    share_is_between(reach, room)
    toward_tip(ellipse.xx, ellipse.xy, ellipse.yy, a, b, share, parts)
    offset_is_held(ellipse, point, dx, dy)
    prove a * dx + b * dy == share * reach
    prove a * point.x + b * point.y > limit * point.parts
  }
}

proof fn offset_is_held(ellipse: Ellipse, point: Point, dx: Int, dy: Int) {
  require point.parts > 0
  require dx == point.x - ellipse.x * point.parts, dy == point.y - ellipse.y * point.parts
  require ellipse.yy * dx * dx - 2 * ellipse.xy * dx * dy + ellipse.xx * dy * dy
    <= (ellipse.xx * ellipse.yy - ellipse.xy * ellipse.xy) * (point.parts * point.parts)

  claim ellipse.has(point)
}

// The ellipse's tip along (a, b) is its matrix times (a, b), over the square root of the reach.
proof fn toward_tip(xx: Int, xy: Int, yy: Int, a: Int, b: Int, share: Int, parts: Int) {
  spec determinant = xx * yy - xy * xy
  spec reach = xx * (a * a) + xy * (2 * a * b) + yy * (b * b)
  spec dx = share * (xx * a + xy * b)
  spec dy = share * (xy * a + yy * b)
  spec form = yy * dx * dx - 2 * xy * dx * dy + xx * dy * dy

  require determinant > 0, share * share * reach <= parts * parts

  claim form <= determinant * (parts * parts)

  // In the ellipse's own measure, that vector's squared length is the reach.
  prove form == determinant * (share * share * reach)
}

// share / parts is a fraction between room / reach and 1 / sqrt(reach).
proof fn share_is_between(reach: Int, room: Int) {
  spec share = max(2 * room, 1)
  spec parts = reach + room * room

  require room >= 0, reach > room * room

  claim parts > 0 and share * reach > room * parts and share * share * reach <= parts * parts
}

// An ellipse as people describe one. The half-lengths are in micrometres, and the angle is the long
// axis's, in degrees from x toward y.
pub data Axes { long: F64, short: F64, degrees: F64 }

pub fn Ellipse.axes(self) -> Axes {
  (xx, xy, yy) = (F64(@xx), F64(@xy), F64(@yy))
  long_squared = (xx + yy) / 2.0 + ((xx - yy) / 2.0).hypot(xy)
  determinant = F64(i128(@xx) * @yy - i128(@xy) * @xy)
  Axes {
    long: long_squared.sqrt(),
    short: (determinant / long_squared).sqrt(),
    degrees: ((2.0 * xy).atan2(xx - yy) / 2.0).to_degrees(),
  }
}

test "the axes of an upright and of a tilted ellipse" {
  expect Ellipse { x: 0, y: 0, xx: 9, xy: 0, yy: 25 }.axes()
    == Axes { long: 5.0, short: 3.0, degrees: 90.0 }
  expect Ellipse { x: 0, y: 0, xx: 17, xy: -8, yy: 17 }.axes()
    == Axes { long: 5.0, short: 3.0, degrees: -45.0 }
}

test "an ellipse that just reaches a limit stays within it" {
  ellipse = Ellipse { x: 10, y: 20, xx: 9, xy: 0, yy: 25 }
  expect ellipse.stays_within(1, 0, 13) and not ellipse.stays_within(1, 0, 12)
  expect ellipse.stays_within(0, -1, -15) and not ellipse.stays_within(0, -1, -16)
}
