// Measures by how much a ball was in or out.
import ./court { Axis, Line, Lines, Micrometres }
import ./verdict { Radius, is_in, past, reaches_corner }

// `micrometres` is how far the ball would have to move to change sides. It's negative if the ball
// is out. It's measured from `line`, or from that line's corner with `corner`.
pub data Margin { micrometres: Int, line: Line, corner: Line? = none }

pub fn margin(lines: Lines, radius: Radius, x: Micrometres, y: Micrometres) -> Margin {
  claim (result.micrometres >= 0) == is_in(lines, radius, x, y)

  // The margin is the most that the footprint could shrink by, with the ball still in.
  claim every shrink: Int {
    is_in(lines, radius - shrink, x, y) == (shrink <= result.micrometres)
  }

  // It's measured from the line or the corner that it names.
  claim lines.has(result.line)
  claim if result.corner is some(side) {
    lines.has(side)
      and side.axis != result.line.axis
      and past(side, x, y) > 0
      and past(result.line, x, y) > 0
      and is_distance(radius - result.micrometres, past(side, x, y), past(result.line, x, y))
  } else {
    result.micrometres == radius - past(result.line, x, y)
  }

  if most_overshot(lines, :x, x, y) is some(side) and most_overshot(lines, :y, x, y) is some(end) {
    (wide, long) = (side.overshoot(x, y), end.overshoot(x, y))
    distance = corner_distance(wide, long)
    return Margin { micrometres: radius - distance, line: end, corner: side }
  }

  line = lines.max_by(each => each.overshoot(x, y)) else panic("there's at least one line")
  Margin { micrometres: radius - line.overshoot(x, y), line }
}

// Returns the line on this axis that the point is farthest past, or none if it's past none of them.
fn most_overshot(lines: [Line], axis: Axis, x: Micrometres, y: Micrometres) -> Line? {
  claim if result is some(worst) {
    lines.has(worst) and worst.axis == axis and past(worst, x, y) > 0
  }

  claim every line in lines {
    if line.axis == axis {
      past(line, x, y) <= if result is some(worst) { past(worst, x, y) } else { 0 }
    }
  }

  lines
    .filter(line => line.axis == axis and line.overshoot(x, y) > 0)
    .max_by(line => line.overshoot(x, y))
}

// Whether `length` is the hypotenuse, rounded up.
spec fn is_distance(length: Int, wide: Int, long: Int) -> Bool {
  length > 0 and (length - 1) * (length - 1) < wide * wide + long * long <= length * length
}

// Rounds up, so that a ball that misses by less than a micrometre still misses.
fn corner_distance(wide: Int, long: Int) -> Int {
  require wide > 0, long > 0
  claim result >= wide and result >= long
  claim is_distance(result, wide, long)
  claim every radius: Int {
    if radius >= 0 { (result <= radius) == reaches_corner(wide, long, radius) }
  }

  (wide * wide + long * long - 1).isqrt() + 1
}
