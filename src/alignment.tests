import random
import vectors { vec3 }
import ./pairing { Track }
import ./points { film, later }
import ./scene { left, right }

fn aligned(a: Track, b: Track, guess: Duration) -> Alignment {
  (first, second) = points.sweeps(a, b)
  refine(first, second, guess) else panic("they agree somewhere")
}

test "a rough offset becomes an exact one, at any frame rates" {
  (rate_a, rate_b) = each((60, 60), (30, 240), (240, 25))
  b = later(film(right, 1, 7ms, 4s, rate_b), 1.2345s)
  found = aligned(film(left, 1, 0s, 4s, rate_a), b, 1.2345s + each(-15ms, 15ms))
  error = (found.offset - 1.2345s).float_seconds()
  expect error.abs() < 3.0 * found.deviation() < 0.0015
  expect found.length() > 2.5s and found.misfit() < 1.0

  // A short arc can cut the corner of a soft bounce.
  expect found.disputed * 10 < found.length()
}

test "a stretch in which a camera follows another ball is disputed, and left out" {
  b = film(right, 1, 0s, 2s) + film(right, 2, 2s, 3s) + film(right, 1, 3s, 4s)
  found = aligned(film(left, 1, 0s, 4s), b, 5ms)
  expect found.offset.abs() < 500us and 700ms < found.disputed < 1s
}

test "a point is better evidence than a bounce, and that's better than a short flight" {
  [point, bounce, flight] = [(0s, 4s), (650ms, 1150ms), (350ms, 850ms)].map(
    ((start, end)) => aligned(film(left, 1, start, end), film(right, 1, start, end), 0s).evidence()
  ) else panic("there are 3")
  expect point > bounce + 3.0 and bounce > flight + 3.0
}

test "a ball that would be under the ground is disputed, though the angles agree" {
  // Moving the ball along the cameras' line leaves its angle as it was.
  along = vec3(right[0] - left[0], right[1] - left[1], right[2] - left[2])
  var rng = random.new(1)
  times = scene.frame_times(120, 60)
  b = scene.film(right, times, 0.5, edit rng, t => points.ball_at(1, t) + along * 0.1)
  expect aligned(film(left, 1, 0s, 2s), b, 0s).disputed > 300ms
}

test "shutters that plainly roll don't skew the offset" {
  a = points.rolled(film(left, 1, 0s, 6s, 120), 25ms)
  found = aligned(a, points.rolled(film(right, 1, 3ms, 6s, 120), 25ms), 0s)
  expect found.offset.abs() < 300us and found.misfit() < 0.5
}
