// Tells whether a camera has moved since it was calibrated, from a fresh sight of the marks.
import ./calibration { Calibration, PixelError, SeenMark }
import ./camera { Camera }
import ./marks { Mark }

pub const fewest_marks = 4

// In pixel errors. Noise alone puts the marks about 1.4 from where they're expected.
const furthest_in_place = 2.5

// `rms_pixels` is the root mean square of the marks' distances from where the camera expects them.
pub data Placement { is_in_place: Bool, mark_count: Int, rms_pixels: F64 }

pub type Problem = too_few_marks | behind(Mark)

pub fn check(saved: Calibration, seen_marks: [SeenMark], pixel_error: PixelError) -> Placement {
  spec view = Camera.of(saved.parameters)

  // Any 4 or more marks get an answer, unless one of them is behind the camera.
  claim succeeds
    == (seen_marks.size >= 4 and every seen in seen_marks { is_ahead(view, seen.mark) })
  claim (fails Problem.too_few_marks) == (seen_marks.size < 4)
  claim if fails Problem.behind(mark) {
    not is_ahead(view, mark) and any seen in seen_marks { seen.mark == mark }
  }

  // Every mark counts. A figure that isn't a number is never in place.
  claim if succeeds {
    result.mark_count == seen_marks.size
      and identical(
        result.rms_pixels,
        (squared_misses(view, seen_marks) / F64(seen_marks.size)).sqrt(),
      )
      and result.is_in_place
        == (result.rms_pixels.is_finite() and result.rms_pixels <= 2.5 * pixel_error)
  }

  if seen_marks.size < fewest_marks { fail Problem.too_few_marks }

  camera = Camera.of(saved.parameters)
  var squares = 0.0
  for i, seen in seen_marks {
    invariant identical(squares, squared_misses(camera, seen_marks[..i]))

    expected = camera.project(seen.mark.position()) else fail Problem.behind(seen.mark)
    squares += (seen.pixel - expected).length_squared()
  }

  // A damaged camera file can make this overflow, and a huge pixel error can make the limit do so.
  rms_pixels = (squares / F64(seen_marks.size)).sqrt()
  is_in_place = rms_pixels.is_finite() and rms_pixels <= furthest_in_place * pixel_error
  Placement { is_in_place, mark_count: seen_marks.size, rms_pixels }
}

spec fn is_ahead(camera: Camera<F64>, mark: Mark) -> Bool {
  camera.project(mark.position()) is not none
}

// Adds up the squared distances, in order. A mark that's behind the camera is infinitely far off.
spec fn squared_misses(camera: Camera<F64>, seen_marks: [SeenMark]) -> F64 {
  last = seen_marks.last() else return 0.0
  expected = camera.project(last.mark.position()) else return F64.infinity()
  (x, y) = (last.pixel.x - expected.x, last.pixel.y - expected.y)
  squared_misses(camera, seen_marks[..seen_marks.size - 1]) + (x * x + y * y)
}
