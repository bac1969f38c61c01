// Made-up points, filmed by cameras that each keep their own time.
import random
import vectors { Vec3, vec3 }
import ./footage { Footage }
import ./pairing { Frame, Track }
import ./scene
import ./sweep { Sweep }

// The ball is struck from end to end every 1.3 s, and bounces 0.9 s after each stroke. Each seed
// gives a different point.
pub fn ball_at(seed: u64, seconds: F64) -> Vec3<F64> {
  stroke = (seconds / 1.3).floor().to_int() else panic("it's finite")
  t = seconds - 1.3 * F64(stroke)
  (from, to) = (contact(seed, stroke), contact(seed, stroke + 1))
  landing = vec3(from.x + 0.8 * (to.x - from.x), from.y + 0.8 * (to.y - from.y), 0.0335)
  if t < 0.9 { thrown(from, landing, 0.9, t) } else { thrown(landing, to, 0.4, t - 0.9) }
}

fn contact(seed: u64, stroke: Int) -> Vec3<F64> {
  var rng = random.new(seed *% 1000 +% u64(stroke))
  end = if stroke % 2 == 0 { 1.0 } else { -1.0 }
  vec3(6.0 * rng.float() - 3.0, end * (8.0 + 4.0 * rng.float()), 0.7 + 0.8 * rng.float())
}

fn thrown(from: Vec3<F64>, to: Vec3<F64>, seconds: F64, t: F64) -> Vec3<F64> {
  from.mix(to, t / seconds) + vec3(0.0, 0.0, 4.9 * t * (seconds - t))
}

// Films a point from `start` to `end`, by a true clock.
pub fn film(
  camera: [F64; 11],
  seed: u64,
  start: Duration,
  end: Duration,
  per_second: Int = 60,
) -> Track {
  var rng = random.new(u64(camera[0].abs().bits() +% seed))
  times = scene.frame_times((end - start) * per_second / 1s, per_second, start)
  scene.film(camera, times, 0.5, edit rng, t => ball_at(seed, t))
}

// Makes the shutter roll. A frame's time is then that of its top row, which is before the ball's.
pub fn rolled(track: Track, roll: Duration) -> Track {
  track.map(frame => {
    row = frame.pixel.y.round().to_int() else panic("it's in the picture")
    Frame { ..frame, time: frame.time - roll * row / scene.picture.height }
  })
}

pub fn retimed(track: Track, clock: fn(Duration) -> Duration) -> Track {
  track.map(frame => Frame { ..frame, time: clock(frame.time) })
}

pub fn later(track: Track, by: Duration) -> Track { retimed(track, time => time + by) }

pub fn with_cameras(a: Track, b: Track) -> (Footage, Footage) {
  (
    Footage { camera: scene.calibrated(scene.left, 0.3, 1), track: a },
    Footage { camera: scene.calibrated(scene.right, 0.3, 2), track: b },
  )
}

pub fn sweeps(a: Track, b: Track) -> (Sweep, Sweep) {
  (first, second) = with_cameras(a, b)
  sweep.sweeps(first, second, 0.5)
}
