// Decides whether a bounce is in, out or too close to call.
//
// The ball's footprint is a disc. So the places where its centre can land and be in are the court
// widened by that disc's radius, which has straight sides and round corners.
import ./court { Line }
import ./ellipse { Ellipse, Point, Weight }
import ./proofs/squares { factor_cancels, square_grows, square_is_nonnegative }

part proofs/corners

pub type Radius = Int where 0 <= it <= 100_000  // In micrometres.
pub type Verdict = inside | outside | too_close

// Whether any part of a footprint that's centred at (x, y) is on or inside the lines.
pub spec fn is_in(lines: [Line], radius: Int, x: Int, y: Int) -> Bool {
  (every line in lines { past(line, x, y) <= radius }) and every side in lines, end in lines {
    if side.axis == :x and end.axis == :y {
      reaches_corner(past(side, x, y), past(end, x, y), radius)
    }
  }
}

pub spec fn past(line: Line, x: Int, y: Int) -> Int {
  line.outward * (if line.axis == :x { x } else { y }) - line.offset
}

// A ball that's past two lines that meet has to reach back to their corner.
pub spec fn reaches_corner(wide: Int, long: Int, radius: Int) -> Bool {
  wide <= 0 or long <= 0 or wide * wide + long * long <= radius * radius
}

// These two are `past` and the opposite of `is_in`, for a point that's between whole micrometres.
// Each length is multiplied by the point's `parts`.
pub spec fn point_past(line: Line, point: Point) -> Int {
  line.outward * (if line.axis == :x { point.x } else { point.y }) - line.offset * point.parts
}

pub spec fn is_out(lines: [Line], radius: Int, point: Point) -> Bool {
  (any line in lines { point_past(line, point) > radius * point.parts })
    or any side in lines, end in lines {
      side.axis == :x
        and end.axis == :y
        and not reaches_corner(
          point_past(side, point),
          point_past(end, point),
          radius * point.parts,
        )
    }
}

pub proof fn whole_points_agree(bounce: Ellipse, lines: [Line], radius: Int, x: Int, y: Int) {
  spec point = Point { x, y, parts: 1 }

  claim bounce.has(point) == bounce.holds(x, y)
  claim is_out(lines, radius, point) == not is_in(lines, radius, x, y)
}

pub fn judge(bounce: Ellipse, lines: [Line], radius: Radius) -> Verdict {
  claim if result == :inside {
    every x: Int, y: Int {
      if bounce.holds(x, y) { is_in(lines, radius, x, y) }
    }
  }

  claim if result == :outside {
    every x: Int, y: Int {
      if bounce.holds(x, y) { not is_in(lines, radius, x, y) }
    }
  }

  // Nobody is denied a clear call. If it isn't in, then some of the ellipse is out, or would be if
  // the ball were a micrometre smaller.
  claim if result == :too_close {
    any point: Point { bounce.has(point) and is_out(lines, radius - 1, point) }
  }

  // And no line has the whole ellipse a micrometre or more beyond it.
  claim if result == :too_close {
    every line in lines {
      any point: Point {
        bounce.has(point) and point_past(line, point) < (radius + 1) * point.parts
      }
    }
  }

  if lines.any(line => is_beyond_line(bounce, line, radius))
      or lines.any(
        side => lines.any(end => meet(side, end) and is_beyond_corner(bounce, side, end, radius))
      ) {
    return :outside
  }

  if lines.all(line => is_within_line(bounce, line, radius))
      and lines.all(
        side => lines.all(end => not meet(side, end) or is_within_corner(bounce, side, end, radius))
      ) {
    return :inside
  }

  :too_close
}

fn meet(side: Line, end: Line) -> Bool { side.axis == :x and end.axis == :y }

fn normal(line: Line) -> (Weight, Weight) {
  if line.axis == :x { (line.outward, 0) } else { (0, line.outward) }
}

fn is_within_line(bounce: Ellipse, line: Line, radius: Radius) -> Bool {
  claim if result {
    every x: Int, y: Int {
      if bounce.holds(x, y) { past(line, x, y) <= radius }
    }
  }

  claim if not result {
    any point: Point {
      bounce.has(point) and point_past(line, point) > radius * point.parts
    }
  }

  (a, b) = normal(line)
  bounce.stays_within(a, b, line.offset + radius)
}

fn is_beyond_line(bounce: Ellipse, line: Line, radius: Radius) -> Bool {
  claim if result {
    every x: Int, y: Int {
      if bounce.holds(x, y) { past(line, x, y) > radius }
    }
  }

  claim if not result {
    any point: Point {
      bounce.has(point) and point_past(line, point) < (radius + 1) * point.parts
    }
  }

  (a, b) = normal(line)
  bounce.stays_within(-a, -b, -(line.offset + radius + 1))
}

// A round corner is tested from a fan of directions, in which the side line has a weight of `step`
// and the end line has the rest. What this misses is called too close.
const steps = 1000

fn is_within_corner(bounce: Ellipse, side: Line, end: Line, radius: Radius) -> Bool {
  require meet(side, end)
  claim if result {
    every x: Int, y: Int {
      if bounce.holds(x, y) { reaches_corner(past(side, x, y), past(end, x, y), radius) }
    }
  }

  claim if not result {
    any point: Point {
      bounce.has(point)
        and misses_corner(
          point_past(side, point),
          point_past(end, point),
          (radius - 1) * point.parts,
        )
    }
  }

  for step in 1..steps {
    rest = steps - step

    // Each limit is a chord of the corner, a little inside its tangent, to leave no gap between
    // them.
    chord = (radius * radius * (step * step + rest * rest - 2)).isqrt()
    limit = step * side.offset + rest * end.offset + chord
    if not bounce.stays_within(step * side.outward, rest * end.outward, limit) {
      prove every point: Point {
        if bounce.has(point)
            and step * side.outward * point.x + rest * end.outward * point.y > limit * point.parts {
          misses_corner(point_past(side, point), point_past(end, point), (radius - 1) * point.parts)
        }
      } by {
        chord_separates(
          point_past(side, point),
          point_past(end, point),
          point.parts,
          radius,
          step,
          chord,
        )
      }

      return false
    }

    prove every x: Int, y: Int {
      if bounce.holds(x, y) {
        is_within_chord(past(side, x, y), past(end, x, y), radius, step)
      }
    } by {
      prove step * past(side, x, y) + rest * past(end, x, y) <= chord
      square_grows(step * past(side, x, y) + rest * past(end, x, y), chord)
    }
  }

  prove every x: Int, y: Int {
    if bounce.holds(x, y) { reaches_corner(past(side, x, y), past(end, x, y), radius) }
  } by {
    chords_enclose(past(side, x, y), past(end, x, y), radius)
  }

  true
}

fn is_beyond_corner(bounce: Ellipse, side: Line, end: Line, radius: Radius) -> Bool {
  require meet(side, end)
  claim if result {
    every x: Int, y: Int {
      if bounce.holds(x, y) { misses_corner(past(side, x, y), past(end, x, y), radius) }
    }
  }

  for step in 1..steps {
    rest = steps - step
    tangent = (radius * radius * (step * step + rest * rest)).isqrt()
    limit = step * side.offset + rest * end.offset + tangent
    if bounce.stays_within(-step * side.outward, -rest * end.outward, -(limit + 1)) {
      prove every x: Int, y: Int {
        if bounce.holds(x, y) { misses_corner(past(side, x, y), past(end, x, y), radius) }
      } by {
        tangent_separates(past(side, x, y), past(end, x, y), radius, step, rest, tangent)
      }

      return true
    }
  }

  false
}
