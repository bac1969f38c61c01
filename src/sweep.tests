import random
import vectors { vec3 }
import ./calibration { Calibration }
import ./scene
import ./shots { Shot }

fn sweeps_of_a_drive(left: Calibration, right: Calibration, noise: F64) -> (Sweep, Sweep) {
  shot = Shot(1.0, -11.0, vec3(4.0, -22.0, -6.0))
  var rng = random.new(1)
  (a, b) = shots.film(t => shot.at(t), edit rng, noise, per_second: 60, lag: 7ms)
  sweeps(Footage { camera: left, track: a }, Footage { camera: right, track: b }, max(noise, 0.05))
}

// Each of A's bearings, with B's at the same time.
fn side_by_side(a: Sweep, b: Sweep) -> List<(Bearing, Bearing)> {
  a.swings.flat_map(
    swing => swing.filter_map(
      own => (own, bearing_at(b.swings[try b.swing_at(own.time)], own.time))
    )
  )
}

test "both cameras see the same angle, changing at the same rate" {
  (a, b) = sweeps_of_a_drive(scene.exact(scene.left), scene.exact(scene.right), 0.0)
  both = side_by_side(a, b)
  expect both.size >= 25
  for (first, second) in both {
    // Each arc is a cubic, which is a little off at its ends.
    expect ((first.angle - second.angle) / first.rate).abs() < 0.0005
    expect (second.rate / first.rate - 1.0).abs() < 0.03
  }
}

test "the variance covers the errors in the pixels and the calibrations" {
  (left, right) = (scene.calibrated(scene.left, 2.0, 1), scene.calibrated(scene.right, 2.0, 2))
  (a, b) = sweeps_of_a_drive(left, right, 0.5)
  for (first, second) in side_by_side(a, b) {
    deviation = difference_variance(first, second).sqrt()
    expect (first.angle - second.angle).abs() < 3.0 * deviation and deviation < 0.005
  }
}

test "cameras that are in one place have no angle" {
  (a, b) = sweeps_of_a_drive(scene.exact(scene.left), scene.exact(scene.left), 0.5)
  expect a.swings.is_empty() and b.swings.is_empty()
}
