// Measures by how much a ball was in or out.
import ./court { Axis, Line, Lines, Micrometres }
import ./verdict { Radius, is_in, past, reaches_corner }

// `micrometres` is how far the ball would have to move to change sides. It's negative if the ball
// is out. It's measured from `line`, or from that line's corner with `corner`.
pub data Margin { micrometres: Int, line: Line, corner: Line? = none }

pub fn margin(lines: Lines, radius: Radius, x: Micrometres, y: Micrometres) -> Margin {
  claim (result.micrometres >= 0) == is_in(lines, radius, x, y)

  if most_overshot(lines, :x, x, y) is some(side) and most_overshot(lines, :y, x, y) is some(end) {
    (wide, long) = (side.overshoot(x, y), end.overshoot(x, y))
    distance = corner_distance(wide, long)
    return Margin { micrometres: radius - distance, line: end, corner: side }
  }

  line = lines.max_by(each => each.overshoot(x, y)) else panic("there's at least one line")
  Margin { micrometres: radius - line.overshoot(x, y), line }
}

// Returns the line on this axis that the point is farthest past, or none if it's past none of them.
fn most_overshot(lines: [Line], axis: Axis, x: Micrometres, y: Micrometres) -> Line? {
  claim if result is some(worst) {
    lines.has(worst) and worst.axis == axis and past(worst, x, y) > 0
  }

  claim every line in lines {
    if line.axis == axis {
      past(line, x, y) <= if result is some(worst) { past(worst, x, y) } else { 0 }
    }
  }

  lines
    .filter(line => line.axis == axis and line.overshoot(x, y) > 0)
    .max_by(line => line.overshoot(x, y))
}

// Rounds up, so that a ball that misses by less than a micrometre still misses.
fn corner_distance(wide: Int, long: Int) -> Int {
  require wide > 0, long > 0
  claim result >= wide and result >= long
  claim every radius: Radius { (result <= radius) == reaches_corner(wide, long, radius) }

  (wide * wide + long * long - 1).isqrt() + 1
}
