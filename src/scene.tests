// Made-up cameras, and what they see, for the other tests.
import random { Rng }
import vectors { Vec2, Vec3, vec2 }
import ./calibration { Calibration, Picture, SeenMark }
import ./camera { Camera }
import ./marks { Mark }
import ./pairing { Frame, Track }
import ./triangulation { Rig }

pub const picture = Picture { width: 1920, height: 1080 }

// These stand behind the near corners, and each sees the whole court.
pub const left = [-7.0, -19.0, 6.0, 30.0, 22.0, 1.0, 1450.0, 968.0, 533.0, -0.12, 0.03]
pub const right = [7.5, -19.5, 5.5, -31.0, 20.0, -0.5, 1500.0, 951.0, 546.0, -0.08, 0.01]

// Returns none if the point is out of the picture. `noise` is in pixels.
pub fn see(camera: Camera<F64>, point: Vec3<F64>, noise: F64, edit rng: Rng) -> Vec2<F64>? {
  exact = try camera.project(point)
  pixel = exact + vec2(rng.normal(), rng.normal()) * noise

  // The lens's formula folds some points from far outside the picture back into it.
  toward = try (point - camera.pose.at).normalize()
  is_folded = (try camera.direction(exact)).dot(toward) < 0.9999
  if picture.contains(pixel) and not is_folded { pixel } else { none }
}

pub fn sight_marks(camera: Camera<F64>, noise: F64, edit rng: Rng) -> List<SeenMark> {
  Mark.all()
    .filter_map(mark => SeenMark { mark, pixel: try see(camera, mark.position(), noise, edit rng) })
}

pub fn calibrated(truth: [F64; 11], noise: F64, seed: u64) -> Calibration {
  var rng = random.new(seed)
  found = calibration.calibrate(
    picture,
    sight_marks(Camera.of(truth), noise, edit rng),
    noise,
  ) catch _ {
    panic("the camera sees the whole court")
  }

  found.calibration
}

// A calibration with no error to speak of.
pub fn exact(truth: [F64; 11]) -> Calibration {
  covariance = List.filled_by(11, i => List.filled_by(11, j => if i == j { 1e-20 } else { 0.0 }))
  Calibration { picture, parameters: truth, covariance }
}

// The two cameras, exactly calibrated, with a pixel error of 0.5.
pub fn exact_rig(clock_error: Duration = 0s) -> Rig {
  Rig(exact(left), exact(right), 0.5, clock_error)
}

// Films a ball whose place is `path(seconds)`, leaving out the frames where it's out of view.
pub fn film(
  truth: [F64; 11],
  times: [Duration],
  noise: F64,
  edit rng: Rng,
  path: fn(F64) -> Vec3<F64>,
) -> Track {
  camera = Camera.of(truth)
  times.filter_map(time => Frame {
    time,
    pixel: try see(camera, path(time.float_seconds()), noise, edit rng),
  })
}

pub fn frame_times(count: Int, per_second: Int, first: Duration = 0s) -> List<Duration> {
  List.filled_by(count, i => first + 1s * i / per_second)
}
