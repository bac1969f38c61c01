// Films shots and points, and writes the files that `run_call` and `run_sync` read.
import random
import vectors { Vec3, vec3 }
import server/scenarios { write_file }
import ../formats
import ../pairing { Track }
import ../points { later }
import ../scene
import ../shots { Shot }

pub fn track_file(track: Track) -> Text {
  rows = track.map(
    frame => "{frame.time.float_seconds()},{frame.pixel.x.to_fixed(2)},{frame.pixel.y.to_fixed(2)}\n"
  )
  "time,x,y\n" + rows.join("")
}

pub fn write_cameras_and_tracks(a: Track, b: Track) {
  write_file("a.json", formats.write_camera(scene.calibrated(scene.left, 0.3, 1)))
  write_file("b.json", formats.write_camera(scene.calibrated(scene.right, 0.3, 2)))
  write_file("a.csv", track_file(a))
  write_file("b.csv", track_file(b))
}

// A drive that touches down at (x, y), or turns that far above it.
pub fn film_drive(x: F64, y: F64, height: F64 = 0.0) -> (Track, Track) {
  shot = Shot(x, y, vec3(4.0, -22.0, -6.0))
  var rng = random.new(1)
  shots.film(t => shot.at(t) + vec3(0.0, 0.0, height), edit rng)
}

// Camera A's track stops at `until`.
pub fn write_drive(x: F64, y: F64, height: F64 = 0.0, until: Duration = 1s) {
  (a, b) = film_drive(x, y, height)
  write_cameras_and_tracks(a.filter(frame => frame.time < until), b)
}

// A winner that lands well in at 0.3 s, and bounces again behind the baseline at 1.22 s.
fn winner(seconds: F64) -> Vec3<F64> {
  (from, y, speed, climb) = if seconds < 0.3 {
    (0.3, -8.0, 8.0, -6.0)
  } else if seconds < 1.22 {
    (0.3, -8.0, 5.5, 4.508)
  } else {
    (1.22, -13.06, 4.0, 3.4)
  }

  t = seconds - from
  vec3(1.0, y - speed * t, 0.0335 + (climb - 4.9 * t) * t)
}

// Both cameras take `count` frames from `start`, at 120 a second.
pub fn film_winner(count: Int = 180, start: Duration = 0s) -> (Track, Track) {
  var rng = random.new(1)
  times = scene.frame_times(count, 120, start)
  a = scene.film(scene.left, times, 0.5, edit rng, winner)
  (a, scene.film(scene.right, times, 0.5, edit rng, winner))
}

// A point with two bounces. B's clock is ahead by `offset`, and another seed has B film another
// point.
pub fn write_point(offset: Duration, seed_b: u64 = 1) {
  write_cameras_and_tracks(
    points.film(scene.left, 1, 0s, 2600ms),
    later(points.film(scene.right, seed_b, 2ms, 2600ms), offset),
  )
}
