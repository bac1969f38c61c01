// Finds where the ball was in a pair of frames, and how each source of error would move it.
import vectors { Vec2, Vec3, vec2, vec3 }
import extra/dual { Dual }
import extra/space { Mat3 }
import ./calibration { Calibration, PixelError }
import ./camera { Camera, parameter_count }
import ./matrix { Cholesky }
import ./pairing { Pair }

// The sources of error are independent, and each has a standard deviation of 1. The first four are
// the pair's own pixel coordinates. The others are shared by every pair, so they don't average out:
// each camera's calibration, and then the offset between the two clocks.
pub const pixel_sources = 4
pub const clock_source = pixel_sources + 2 * parameter_count
pub const source_count = clock_source + 1

// A value, and its derivative by each source of error.
pub type Uncertain = Dual<F64, source_count>

fn with_error(value: F64, source: Int, deviation: F64) -> Uncertain {
  var number = Uncertain(value)
  number.d[source] = deviation
  number
}

pub type Rig {
  pub readonly first: Camera<Uncertain>,
  pub readonly second: Camera<Uncertain>,
  pixel_error: PixelError,
  pub readonly clock_error: Duration,
}

// `clock_error` is the standard deviation of the offset between the cameras' clocks.
pub fn Rig.new(
  first: Calibration,
  second: Calibration,
  pixel_error: PixelError,
  clock_error: Duration,
) -> Rig {
  Rig {
    first: uncertain_camera(first, pixel_sources),
    second: uncertain_camera(second, pixel_sources + parameter_count),
    pixel_error,
    clock_error,
  }
}

// The covariance's Cholesky factor turns independent errors into the parameters' correlated ones.
fn uncertain_camera(found: Calibration, first_source: Int) -> Camera<Uncertain> {
  factor = Cholesky.of(found.covariance) else panic("a covariance is positive definite")
  var parameters = [Uncertain(0.0); parameter_count]
  for i, edit parameter in parameters {
    parameter.v = found.parameters[i]
    for k, deviation in factor.lower[i] { parameter.d[first_source + k] = deviation }
  }

  Camera.of(parameters)
}

// The ball's centre at the pair's time, in metres. `miss` is how far apart the two rays pass, with
// a sign, and `weight` is the inverse of the covariance that the pixels give the position.
pub data Fix { pair: Pair, position: Vec3<Uncertain>, miss: Uncertain, weight: Mat3<F64> }

pub fn Fix.value(self) -> Vec3<F64> { vec3(@position.x.v, @position.y.v, @position.z.v) }

// Returns how far one standard deviation of a source of error moves a position.
pub fn shift(position: Vec3<Uncertain>, source: Int) -> Vec3<F64> {
  vec3(position.x.d[source], position.y.d[source], position.z.d[source])
}

pub fn pixel_variance(number: Uncertain) -> F64 { number.d[..pixel_sources].sum(d => d * d) }

pub fn shared_variance(number: Uncertain) -> F64 { number.d[pixel_sources..].sum(d => d * d) }

// `velocity` is the ball's, in metres a second. It matters because a served ball moves 50 mm in
// each millisecond between the frames. Returns none unless the rays cross in front of both cameras.
pub fn Rig.triangulate(self, pair: Pair, velocity: Vec3<F64>) -> Fix? {
  a = try @first.direction(@uncertain_pixel(pair.first.pixel, 0))
  b = try @second.direction(@uncertain_pixel(pair.second.pixel, 2))

  // Moving a camera back by the ball's travel has its ray meet the ball at the pair's time.
  motion = vec3(Uncertain(velocity.x), Uncertain(velocity.y), Uncertain(velocity.z))
  delay_a = Uncertain((pair.first.time - pair.time()).float_seconds())
  delay_b = with_error(
    (pair.second.time - pair.time()).float_seconds(),
    clock_source,
    @clock_error.float_seconds(),
  )
  origin_a = @first.pose.at - motion.scale(delay_a)
  origin_b = @second.pose.at - motion.scale(delay_b)

  normal = a.cross(b)
  between = origin_b - origin_a
  range_a = between.cross(b).dot(normal) / normal.length_squared()
  range_b = between.cross(a).dot(normal) / normal.length_squared()
  if not (range_a.v > 0.0 and range_b.v > 0.0) { return none }

  // Where the rays miss, the ball is nearer to the one whose pixels are smaller at that range.
  (pixel_a, pixel_b) = (range_a / @first.lens.focal, range_b / @second.lens.focal)
  share = pixel_a * pixel_a / (pixel_a * pixel_a + pixel_b * pixel_b)
  position = (origin_a + a.scale(range_a)).mix(origin_b + b.scale(range_b), share)
  Fix {
    pair,
    position,
    miss: between.dot(normal) / normal.length(),
    weight: try pixel_covariance(position).inverse(),
  }
}

pub fn Rig.uncertain_pixel(self, pixel: Vec2<F64>, source: Int) -> Vec2<Uncertain> {
  vec2(with_error(pixel.x, source, @pixel_error), with_error(pixel.y, source + 1, @pixel_error))
}

fn pixel_covariance(position: Vec3<Uncertain>) -> Mat3<F64> {
  var sum = Mat3.from_scale(Vec3<F64>.zero())
  for source in 0..pixel_sources {
    moved = shift(position, source)
    sum += Mat3 { x: moved * moved.x, y: moved * moved.y, z: moved * moved.z }
  }

  sum
}
