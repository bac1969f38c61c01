// Tells whether a camera has moved since it was calibrated, from a fresh sight of the marks.
import ./calibration { Calibration, PixelError, Sighting }
import ./camera { Camera }
import ./marks { Mark }

pub const fewest_marks = 4

// In pixel errors. Noise alone puts the marks about 1.4 from where they're expected.
const furthest_in_place = 2.5

// `rms_pixels` is the root mean square of the marks' distances from where the camera expects them.
pub data Placement { is_in_place: Bool, mark_count: Int, rms_pixels: F64 }

pub type Problem = too_few_marks | behind(Mark)

pub fn check(saved: Calibration, sightings: [Sighting], pixel_error: PixelError) -> Placement {
  if sightings.size < fewest_marks { fail Problem.too_few_marks }

  camera = Camera.of(saved.parameters)
  var squares = 0.0
  for sighting in sightings {
    expected = camera.project(sighting.mark.position()) else fail Problem.behind(sighting.mark)
    squares += (sighting.pixel - expected).length_squared()
  }

  // A damaged camera file can make this overflow, and a huge pixel error can make the limit do so.
  rms_pixels = (squares / F64(sightings.size)).sqrt()
  is_in_place = rms_pixels.is_finite() and rms_pixels <= furthest_in_place * pixel_error
  Placement { is_in_place, mark_count: sightings.size, rms_pixels }
}
