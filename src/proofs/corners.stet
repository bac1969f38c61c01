// Why a fan of straight lines can stand in for a round corner.
part of verdict

spec fn misses_corner(wide: Int, long: Int, radius: Int) -> Bool {
  wide > radius or long > radius or not reaches_corner(wide, long, radius)
}

spec fn is_within_chord(wide: Int, long: Int, radius: Int, step: Int) -> Bool {
  rest = steps - step
  along = step * wide + rest * long
  along <= 0 or along * along <= radius * radius * (step * step + rest * rest - 2)
}

// A point that's inside every chord is inside the round corner. The chord that shows it is the one
// that faces the point most nearly.
proof fn chords_enclose(wide: Int, long: Int, radius: Int) {
  require every step in 1..steps { is_within_chord(wide, long, radius, step) }
  claim reaches_corner(wide, long, radius)

  if wide > 0 and long > 0 {
    spec step = max(steps * wide / (wide + long), 1)
    spec rest = steps - step
    spec along = step * wide + rest * long
    spec across = step * long - rest * wide
    spec squared = wide * wide + long * long
    prove is_within_chord(wide, long, radius, step)

    // The point's distance splits into a part along the chord's normal and a small part across it.
    prove along * along + across * across == squared * (step * step + rest * rest)
    square_grows(across, wide + long)
    prove (wide + long) * (wide + long) <= 2 * squared
    factor_cancels(squared, radius * radius, step * step + rest * rest - 2)
  }
}

// A point that's past a tangent of the round corner is out of the ball's reach.
proof fn tangent_separates(wide: Int, long: Int, radius: Int, a: Int, b: Int, tangent: Int) {
  require a > 0, b > 0, radius >= 0, tangent >= 0, a * wide + b * long > tangent
  require (tangent + 1) * (tangent + 1) > radius * radius * (a * a + b * b)
  claim misses_corner(wide, long, radius)

  spec w = max(wide, 0)
  spec l = max(long, 0)
  spec along = a * w + b * l
  prove along >= tangent + 1
  square_grows(tangent + 1, along)
  square_is_nonnegative(a * l - b * w)
  prove along * along + (a * l - b * w) * (a * l - b * w) == (w * w + l * l) * (a * a + b * b)
  factor_cancels(w * w + l * l, radius * radius, a * a + b * b)
  prove w * w + l * l > radius * radius
}

// A chord cuts less than a micrometre off the corner, so a point that's past it is out of the reach
// of a ball that's a micrometre smaller.
proof fn chord_separates(wide: Int, long: Int, parts: Int, radius: Int, step: Int, chord: Int) {
  spec rest = steps - step
  spec norm = step * step + rest * rest

  require 0 < step < steps, parts > 0, 0 <= radius <= 100_000, chord >= 0
  require (chord + 1) * (chord + 1) > radius * radius * (norm - 2)
  require step * wide + rest * long > chord * parts

  claim misses_corner(wide, long, (radius - 1) * parts)

  if radius > 0 {
    spec smaller = radius - 1

    // A micrometre of radius is worth far more than the 2 that the chord takes off the norm, and
    // than the rounding of its root.
    prove (2 * radius - 1) * norm >= (2 * radius - 1) * 500_000
    prove chord * chord >= smaller * smaller * norm by { cases chord <= 2000 * radius }

    prove (chord * parts) * (chord * parts) >= (smaller * parts) * (smaller * parts) * norm by {
      factor_cancels(smaller * smaller * norm, chord * chord, parts * parts)
    }

    tangent_separates(wide, long, smaller * parts, step, rest, chord * parts)
  }
}
