// Turns a track into the ball's angle around the line that joins the two cameras.
//
// The ball and both cameras lie in one plane, which swings about that line as the ball moves. Each
// camera can measure the plane's angle by itself. So both tracks give the same curve, each by its
// own clock, and no frames have to be paired to compare them.
import math { pi }
import vectors { Vec3, vec2, vec3 }
import ./arcs { Step }
import ./calibration { PixelError }
import ./camera { Camera }
import ./footage { Footage }
import ./triangulation { Rig, Uncertain, clock_source, pixel_sources, pixel_variance }

pub const calibration_sources = clock_source - pixel_sources

// `toward` is a unit vector.
pub data Ray { from: Vec3<F64>, toward: Vec3<F64> }

// Angles are in radians, and times in seconds.
pub data Bearing {
  time: Duration,
  ray: Ray,
  angle: F64,
  rate: F64,
  variance: F64,                       // What the pixel error gives one frame's angle.
  shifts: [F64; calibration_sources],  // How far each error in the calibrations would move it.
  row: F64,                            // From 0 at the picture's top to 1 at its bottom.
}

pub type Swing = List<Bearing> where it.size >= 2

// There's a swing for each of the track's arcs, in order.
pub data Sweep { swings: List<Swing> }

pub fn sweeps(a: Footage, b: Footage, pixel_error: PixelError) -> (Sweep, Sweep) {
  rig = Rig(a.camera, b.camera, 1.0, 0s)
  (sweep(rig, rig.first, a, pixel_error), sweep(rig, rig.second, b, pixel_error))
}

// The rig's pixel error is 1, so that it gives the derivatives by a pixel's x and y.
fn sweep(rig: Rig, camera: Camera<Uncertain>, footage: Footage, pixel_error: PixelError) -> Sweep {
  found = arcs.find(footage.track, pixel_error)
  swings = found.steps.filter_map(steps => {
    var bearings = List<Bearing>()
    for step in steps {
      toward = try camera.direction(rig.uncertain_pixel(step.pixel, 0))
      angle = try angle_of(rig, toward)

      // The angle leaps where it wraps around, or the ball passes close to the cameras' line.
      if bearings.last() is some(last) and (angle.v - last.angle).abs() > pi / 4.0 { return none }
      var shifts = [0.0; calibration_sources]
      for i, edit shift in shifts { shift = angle.d[pixel_sources + i] }
      bearings.push(Bearing {
        time: step.time,
        ray: Ray { from: value_of(camera.pose.at), toward: value_of(toward) },
        angle: angle.v,
        rate: vec2(angle.d[0], angle.d[1]).dot(step.velocity),
        variance: pixel_variance(angle) * found.noise * found.noise,
        shifts,
        row: step.pixel.y / F64(footage.camera.picture.height),
      })
    }

    Swing.of(bearings)
  })

  Sweep { swings }
}

fn value_of(vector: Vec3<Uncertain>) -> Vec3<F64> { vec3(vector.x.v, vector.y.v, vector.z.v) }

// The angle is 0 toward the middle of the court. Returns none if the cameras are in one place.
fn angle_of(rig: Rig, ray: Vec3<Uncertain>) -> Uncertain? {
  axis = try (rig.second.pose.at - rig.first.pose.at).normalize()
  across = try rig.first.pose.at.cross(axis).normalize()
  ray.dot(across).atan2(ray.dot(across.cross(axis)))
}

pub fn start(swing: Swing) -> Duration { swing[0].time }
pub fn end(swing: Swing) -> Duration { swing[swing.size - 1].time }

// The mean seconds between a swing's frames.
pub fn spacing(swing: Swing) -> F64 {
  (end(swing) - start(swing)).float_seconds() / F64(swing.size - 1)
}

// Returns the index of the swing that covers a time, if there is one.
pub fn Sweep.swing_at(self, time: Duration) -> Int? {
  index = @swings.partition_point(swing => end(swing) < time)
  if start(try @swings.get(index)) <= time { index } else { none }
}

// Returns the bearing between two frames, by the cubic that has the angle and rate of each.
pub fn bearing_at(swing: Swing, time: Duration) -> Bearing {
  require start(swing) <= time <= end(swing)

  next = max(swing.partition_point(bearing => bearing.time < time), 1)
  (before, after) = (swing[next - 1], swing[next])
  span = (after.time - before.time).float_seconds()
  part = (time - before.time).float_seconds() / span
  mean = (after.angle - before.angle) / span
  bend = (before.rate - mean) * (1.0 - part) - (after.rate - mean) * part
  Bearing {
    ..if part < 0.5 { before } else { after },
    time,
    ray: Ray { ..before.ray, toward: before.ray.toward.mix(after.ray.toward, part) },
    angle: before.angle + (mean + bend * (1.0 - part)) * part * span,
    rate: before.rate + (after.rate - before.rate) * part,
  }
}

// The variance of the difference between two cameras' angles, from the pixels and the calibrations.
pub fn difference_variance(a: Bearing, b: Bearing) -> F64 {
  a.variance + b.variance + math.sum_of_pairs(a.shifts, b.shifts, (x, y) => (x - y) * (x - y))
}

// A rough allowance for the error in a ray's direction, in radians.
const ray_error = 0.003

// Returns the highest that the ball can be where two rays cross, in metres. Returns none unless
// they cross in front of the cameras.
pub fn height_at(a: Ray, b: Ray) -> F64? {
  normal = a.toward.cross(b.toward)
  range = (b.from - a.from).cross(b.toward).dot(normal) / normal.length_squared()
  if not (range > 0.0) { return none }
  a.from.z + range * (a.toward.z + a.toward.z.abs() * ray_error / normal.length())
}
