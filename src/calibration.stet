// Works out a camera's position, orientation and lens from where it sees the court's marks, along
// with how uncertain they are.
import vectors { Vec2, Vec3, vec2, vec3 }
import extra/dual { Dual }
import ./camera { Camera, parameter_count }
import ./least_squares
import ./marks { Mark }
import ./matrix { Cholesky, Matrix }

pub type Pixels = Int where it >= 1, "must be at least 1"
pub data Picture { width: Pixels, height: Pixels }

pub fn Picture.contains(self, pixel: Vec2<F64>) -> Bool {
  0.0 <= pixel.x <= F64(@width) and 0.0 <= pixel.y <= F64(@height)
}

// The standard deviation of each coordinate of a pixel position.
pub type PixelError = F64 where 0.0 < it < F64.infinity(), "must be above 0"

// Measurements that scatter by more than this many times the stated pixel error have a mistake in
// them. Below that, the uncertainty is just scaled up to match.
pub const max_scatter = 3.0

// A court mark, and where it is in a camera's picture.
pub data SeenMark { mark: Mark, pixel: Vec2<F64> }

// `parameters` are in the order of `Camera.of`, and so are the covariance's rows and columns.
pub data Calibration { picture: Picture, parameters: [F64; parameter_count], covariance: Matrix }
  where is_covariance(covariance)

pub fn is_covariance(matrix: Matrix) -> Bool {
  matrix.size == parameter_count
    and matrix.all(row => row.size == parameter_count)
    and (every i in 0..parameter_count, j in 0..i { matrix[i][j] == matrix[j][i] })
    and Cholesky.of(matrix) is not none
}

pub data Calibrated { calibration: Calibration, rms_pixels: F64 }

pub type Problem =
  | too_few_marks
  | no_camera_fits
  | mirrored
  | marks_disagree(worst: Mark, pixels: F64)

// The standard deviations of an ordinary lens: its centre, as a share of the picture's width, and
// its two terms of distortion.
const centre_deviation = 0.02
const k1_deviation = 0.5
const k2_deviation = 0.2

type Number = Dual<F64, parameter_count>

// Requires that no mark is given twice.
pub fn calibrate(picture: Picture, seen_marks: [SeenMark], pixel_error: PixelError) -> Calibrated {
  if not are_enough(seen_marks) { fail Problem.too_few_marks }

  // A lens that's free from the start can bend to suit a wrong pose. So the first search holds it
  // near a plain pinhole, and the second lets it go.
  fits = first_guesses(picture, seen_marks).filter_map(guess => {
    pinhole = try least_squares.minimize(
      guess,
      values => residuals(values, picture, seen_marks, pixel_error, 1e-4),
    )
    least_squares.minimize(
      pinhole.parameters,
      values => residuals(values, picture, seen_marks, pixel_error, 1.0),
    )
  })

  fit = fits.min_by(each => each.cost) else fail Problem.no_camera_fits
  camera = Camera.of(fit.parameters)
  misses = seen_marks.map(seen => {
    expected = camera.project(seen.mark.position()) else panic("the fit saw every mark")
    (expected - seen.pixel).length()
  })

  // The lens's four expected values count as measurements too.
  variance_factor = fit.cost / F64(2 * seen_marks.size + 4 - parameter_count)
  if not (variance_factor <= max_scatter * max_scatter) {
    worst = misses.find_max_by(miss => miss) else panic("there are marks")
    fail Problem.marks_disagree(seen_marks[worst].mark, misses[worst])
  }

  // A mirror image of the court is exactly what a camera below it would see.
  if camera.pose.at.z <= 0.0 { fail Problem.mirrored }

  curvature = Cholesky.of(fit.curvature) else fail Problem.no_camera_fits
  covariance = curvature.inverse().map(row => row.map(entry => entry * max(variance_factor, 1.0)))
  if not is_covariance(covariance) { fail Problem.no_camera_fits }
  Calibrated {
    calibration: Calibration { picture, parameters: fit.parameters, covariance },
    rms_pixels: (misses.sum(miss => miss * miss) / F64(misses.size)).sqrt(),
  }
}

// Two marks on each of two parallel lines fix the view of the ground, and the others check it.
fn are_enough(seen_marks: [SeenMark]) -> Bool {
  rows = seen_marks.group_by(seen => seen.mark.across)
  seen_marks.size >= 6 and rows.count((_, row) => row.size >= 2) >= 2
}

fn residuals(
  values: [Number; parameter_count],
  picture: Picture,
  seen_marks: [SeenMark],
  pixel_error: PixelError,
  lens_freedom: F64,
) -> List<Number>? {
  camera = Camera.of(values)
  lens = camera.lens

  // A negative focal length, or a tilt past the vertical, is another camera described upside down.
  [_, _, _, _, tilt, ..] = values
  if not (lens.focal.v > 0.0 and tilt.v.abs() < 90.0) { return none }

  // One view of flat ground can't settle the whole lens. So these say what's usual for a lens, and
  // whatever the marks leave open stays in the covariance.
  (width, height) = (F64(picture.width), F64(picture.height))
  var errors = [
    (lens.centre.x - width / 2.0) / (centre_deviation * width),
    (lens.centre.y - height / 2.0) / (centre_deviation * width),
    lens.k1 / k1_deviation,
    lens.k2 / k2_deviation,
  ].map(error => error / lens_freedom)
  for seen in seen_marks {
    at = seen.mark.position()
    expected = try camera.project(vec3(Number(at.x), Number(at.y), Number(at.z)))
    errors.push((expected.x - seen.pixel.x) / pixel_error)
    errors.push((expected.y - seen.pixel.y) / pixel_error)
  }

  errors
}

// Returns cameras all around the marks, above the court and below it, that look at their middle.
fn first_guesses(picture: Picture, seen_marks: [SeenMark]) -> List<[F64; parameter_count]> {
  var middle = Vec3<F64>.zero()
  for seen in seen_marks { middle += seen.mark.position() / F64(seen_marks.size) }
  (width, height) = (F64(picture.width), F64(picture.height))
  var guesses = List<[F64; parameter_count]>()
  for pan in [-135.0, -45.0, 45.0, 135.0] {
    for tilt in [25.0, -25.0] {
      (x, y) = (middle.x - 25.0 * pan.to_radians().sin(), middle.y - 25.0 * pan.to_radians().cos())
      z = 25.0 * tilt.to_radians().tan()
      guesses.push([x, y, z, pan, tilt, 0.0, width, width / 2.0, height / 2.0, 0.0, 0.0])
    }
  }

  guesses
}
