import ./pairing { Track }
import ./points { film, later }
import ./scene { left, right }

fn aligned(a: Track, b: Track, guess: Duration) -> Alignment {
  (first, second) = points.sweeps(a, b)
  refine(first, second, guess) else panic("they agree somewhere")
}

test "a rough offset becomes an exact one, at any frame rates" {
  (rate_a, rate_b) = each((60, 60), (30, 240), (240, 25))
  b = later(film(right, 1, 7ms, 4s, rate_b), 1.2345s)
  found = aligned(film(left, 1, 0s, 4s, rate_a), b, 1.2345s + each(-15ms, 15ms))
  error = (found.offset - 1.2345s).float_seconds()
  expect error.abs() < 3.0 * found.deviation() < 0.0015
  expect found.length() > 2.5s and found.misfit() < 1.0

  // At 25 frames a second, an arc can cut the corner of a soft bounce.
  expect found.disputed <= if rate_b == 25 { 160ms } else { 0s }
}

test "a stretch in which a camera follows another ball is disputed, and left out" {
  b = film(right, 1, 0s, 2s) + film(right, 2, 2s, 3s) + film(right, 1, 3s, 4s)
  found = aligned(film(left, 1, 0s, 4s), b, 5ms)
  expect found.offset.abs() < 500us and 700ms < found.disputed < 1s
}

test "a point is better evidence than a bounce, and that's better than a short flight" {
  [point, bounce, flight] = [(0s, 4s), (650ms, 1150ms), (350ms, 850ms)].map(
    ((start, end)) => aligned(film(left, 1, start, end), film(right, 1, start, end), 0s).evidence()
  ) else panic("there are 3")
  expect point > bounce + 3.0 and bounce > flight + 3.0
}
