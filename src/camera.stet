// A pinhole camera with radial distortion, placed in the court's coordinates, in metres.
//
// T is F64, or a dual number when the caller needs derivatives.
import math { pi }
import vectors { Vec2, Vec3, vec2, vec3 }
import extra/dual { Elementary }
import extra/space { Pose, Quat }

pub const parameter_count = 11

// Pixels count from the picture's top left, with y down. A point at a distance r from the axis, in
// focal lengths, appears at r * (1 + k1 * r^2 + k2 * r^4).
pub data Lens<T: Float> { focal: T, centre: Vec2<T>, k1: T, k2: T }

pub data Camera<T: Float> { pose: Pose<T>, lens: Lens<T> }

// The angles are in degrees. With all three at 0, the camera is level and faces the far end. Pan
// turns it to the right, tilt turns it down, and roll lifts its right side.
pub fn Camera.of<T: Elementary>(parameters: [T; parameter_count]) -> Camera<T> {
  [x, y, z, pan, tilt, roll, focal, centre_x, centre_y, k1, k2] = parameters
  degree = pi / 180.0
  turn = Quat.from_euler(:zxz, -pan * degree, (90.0 - tilt) * degree, roll * degree)
  Camera {
    pose: Pose { turn, at: vec3(x, y, z) },
    lens: Lens { focal, centre: vec2(centre_x, centre_y), k1, k2 },
  }
}

// Returns the pixel at which a point appears, or none if it's behind the camera.
pub fn Camera.project<T: Float>(self, point: Vec3<T>) -> Vec2<T>? {
  seen = @pose.inverse().transform_point(point)
  if not (seen.z.real() < 0.0) { return none }
  ideal = vec2(-seen.x / seen.z, seen.y / seen.z)
  @lens.centre + ideal.scale(@lens.focal * @lens.stretch(ideal.length_squared()))
}

// Returns the unit vector from the camera toward what a pixel shows. Returns none if the pixel is
// so far out that the distortion folds back on itself.
pub fn Camera.direction<T: Float>(self, pixel: Vec2<T>) -> Vec3<T>? {
  distorted = (pixel - @lens.centre).scale(1.0 / @lens.focal)
  ideal = distorted.scale(try @lens.correction(distorted.length_squared()))
  @pose.turn.rotate(vec3(ideal.x, -ideal.y, T(-1.0))).normalize()
}

fn Lens.stretch<T: Float>(self, r_squared: T) -> T { 1.0 + (@k1 + @k2 * r_squared) * r_squared }

// Finds the factor that undoes the distortion, by Newton's method.
fn Lens.correction<T: Float>(self, distorted_squared: T) -> T? {
  var factor = T(1.0)
  for _ in 0..30 {
    r_squared = factor * factor * distorted_squared
    slope = 1.0 + (3.0 * @k1 + 5.0 * @k2 * r_squared) * r_squared
    if not (slope.real() > 0.0) { return none }
    step = (factor * @stretch(r_squared) - 1.0) / slope
    factor = factor - step
    if step.real().abs() < 1e-12 { return factor }
  }

  none
}
