import math { tau }
import random
import ./scene { picture }

fn seen_marks(noise: F64, seed: u64 = 1) -> List<SeenMark> {
  var rng = random.new(seed)
  scene.sight_marks(Camera.of(scene.left), noise, edit rng)
}

// Returns how many of its own standard deviations each parameter is from the truth.
fn deviations(found: Calibration, truth: [F64]) -> List<F64> {
  List.filled_by(
    parameter_count,
    i => (found.parameters[i] - truth[i]).abs() / found.covariance[i][i].sqrt(),
  )
}

test "exact marks give back the camera" {
  expect seen_marks(0.0).size == 16
  found = calibrate(picture, seen_marks(0.0), 0.001)
  expect found.rms_pixels < 0.001
  expect (Camera.of(found.calibration.parameters).pose.at - vec3(-7.0, -19.0, 6.0)).length() < 0.1
  expect deviations(found.calibration, scene.left).all(sigmas => sigmas < 3.0)
}

test "a camera anywhere around the court is found" {
  var rng = random.new(each(0..60)), seen = List<SeenMark>(), truth = scene.left
  while not are_enough(seen) {
    (angle, distance, height) =
      (tau * rng.float(), 12.0 + 20.0 * rng.float(), 2.0 + 8.0 * rng.float())
    pan = angle.to_degrees() + 10.0 * rng.normal()
    tilt = height.atan2(distance).to_degrees() + 3.0 * rng.normal()
    (x, y) = (-distance * angle.sin(), -distance * angle.cos())
    (focal, k1) = (900.0 + 3000.0 * rng.float(), 0.3 * rng.float() - 0.25)
    truth = [x, y, height, pan, tilt, 5.0 * rng.normal(), focal, 970.0, 530.0, k1, 0.03]
    seen = scene.sight_marks(Camera.of(truth), 0.5, edit rng)
  }

  expect deviations(calibrate(picture, seen, 0.5).calibration, truth)[..3]
    .all(sigmas => sigmas < 4.0)
}

test "marks that scatter more than was said make the camera less certain" {
  honest = calibrate(picture, seen_marks(1.0), 1.0).calibration
  hopeful = calibrate(picture, seen_marks(1.0), 0.5).calibration
  expect hopeful.covariance[2][2] > 0.5 * honest.covariance[2][2]
}

test "a mark in the wrong place is named" {
  var seen = seen_marks(0.5)
  seen[8].pixel.x += 40.0
  expect calibrate(picture, seen, 0.5) fails :marks_disagree(_, _)
  _ = calibrate(picture, seen, 0.5) catch :marks_disagree(worst, _) { expect worst == seen[8].mark }
}

test "left and right can't be swapped" {
  swapped = seen_marks(0.5)
    .map(seen => SeenMark { ..seen, pixel: vec2(1920.0 - seen.pixel.x, seen.pixel.y) })
  expect calibrate(picture, swapped, 0.5) fails :mirrored
}

test "too few marks, or a line of them and one more, are refused" {
  expect calibrate(picture, seen_marks(0.5)[each(0..5)..][..5], 0.5) fails :too_few_marks
  expect calibrate(picture, seen_marks(0.5)[..6], 0.5) fails :too_few_marks
}

// A search that freed the lens at once put this camera's centre 365 px off, and blamed the marks.
test "a camera that sees eight marks from the side is found" {
  seen = [
    ("near-service/left-singles", 758.94, 736.06),
    ("near-service/centre", 693.04, 553.00),
    ("near-service/right-singles", 653.62, 443.96),
    ("near-baseline/left-doubles", 1516.82, 725.54),
    ("near-baseline/left-singles", 1415.73, 655.33),
    ("near-baseline/centre", 1204.86, 507.19),
    ("near-baseline/right-singles", 1070.70, 414.25),
    ("near-baseline/right-doubles", 1037.57, 390.46),
  ].map(((label, x, y)) => SeenMark {
    mark: Mark.named(label) else panic("it's a mark"),
    pixel: vec2(x, y),
  })

  found = calibrate(picture, seen, 0.5).calibration
  expect (Camera.of(found.parameters).pose.at - vec3(-14.0, -5.0, 5.0)).length() < 0.1
}
