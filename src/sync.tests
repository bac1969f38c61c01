import random
import vectors { vec3 }
import ./pairing { Track }
import ./points { film, later }
import ./scene { left, right }

fn offset_of(a: Track, b: Track, pixel_error: PixelError = 0.5) -> (Int, Int) {
  (first, second) = points.with_cameras(a, b)
  found = find(first, second, pixel_error)
  (found.ahead_ms, found.give_or_take_ms)
}

fn in_ms(offset: Duration, deviation: F64) -> (Int, Int)? {
  rounded(offset, deviation).map(found => (found.ahead_ms, found.give_or_take_ms))
}

test "the offset is rounded to the nearest millisecond, and its error is rounded up" {
  expect in_ms(1499us, 0.0) == (1, 1) and in_ms(-1501us, 0.00095) == (-2, 1)
  expect in_ms(-499us, 0.00096) == (0, 2) and in_ms(1501us, 0.00999) == (2, 10)
  expect in_ms(0s, each(0.01, F64.infinity(), F64.nan())) is none
}

test "a point gives its offset, from tracks that start and stop at different moments" {
  ms = each(0, 1234, -1_799_330_000_317)
  b = later(film(right, 1, 1004ms, 6s, 50), ms * 1ms)
  expect offset_of(film(left, 1, 0s, 4s), b) == (ms, 1)
}

test "a clip of one bounce gives its offset, even against a long track" {
  clip = later(film(right, 1, 3253ms, 3800ms), -3s)
  expect offset_of(each(film(left, 1, 3200ms, 3800ms), film(left, 1, 0s, 20s)), clip) == (-3000, 1)
}

test "tracks of different points have no offset" {
  expect offset_of(film(left, 1, 0s, 4s), film(right, u64(each(2..6)), 0s, 4s)) fails :no_fit
}

test "a shot that's shown twice has no offset, unless the rest of the point settles it" {
  (shot, point) = (film(left, 1, 500ms, 1200ms), film(right, 1, 3ms, 4s))
  expect offset_of(shot + later(shot, 3s), point) fails :ambiguous(_, _)
  expect offset_of(film(left, 1, 0s, 4s) + later(shot, 9s), point) == (0, 1)
}

test "a still ball or too few frames have no offset" {
  var rng = random.new(1)
  still = scene.film(left, scene.frame_times(240, 60), 0.5, edit rng, _ => vec3(1.0, -9.0, 0.03))
  a = each(still, film(left, 1, 850ms, 900ms), [])
  expect offset_of(a, film(right, 1, 0s, 4s)) fails :vague
}

test "frames may be noisier than was stated" {
  (a, b) = (film(left, 1, 0s, 4s), film(right, 1, 3ms, 4s))
  expect offset_of(a, b, each(0.2, 0.12)) == (0, 1)
}

test "a flight with no turn in it has no offset, since another could look the same" {
  expect offset_of(film(left, 1, 100ms, 850ms), film(right, 1, 103ms, 850ms)) fails :no_fit
}

// Films a point of 12 s, with B's clock as it's given.
fn offset_by(clock: fn(Duration) -> Duration) -> (Int, Int) {
  offset_of(film(left, 1, 0s, 12s), points.retimed(film(right, 1, 3ms, 12s), clock))
}

test "clocks that plainly drift have no offset" {
  (gained, per) = each((1, 1000), (-1, 1000), (1, 2500), (1, 100))
  expect offset_by(time => time + time * gained / per) fails :unsteady
}

test "clocks that drift by under 3 ms have the offset from the middle" {
  expect offset_by(time => time + time / 6000) == (1, 1)
}

test "a clock that jumps has no offset, whatever the jump's size and time" {
  (jump, at) = (each(5ms, 17ms, 40ms, 100s), each(1500ms, 6s, 10s))
  expect offset_by(time => if time < at { time } else { time + jump }) fails :unsteady
}

test "a tracker that follows another ball for a while isn't a jump" {
  b = film(right, 1, 0s, 5s) + film(right, 2, 5s, 6s) + film(right, 1, 6s, 12s)
  expect offset_of(film(left, 1, 0s, 12s), b) == (0, 1)
}

test "a clock that jumps several times, late in a point, has no offset" {
  expect offset_by(time => time + 40ms * max(time / 1s - 8, 0)) fails :unsteady
}
