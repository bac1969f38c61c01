import random

fn is_near(pixel: Vec2<F64>?, x: F64, y: F64) -> Bool {
  pixel is some(found) and (found - vec2(x, y)).length() < 1e-6
}

fn at_origin(pan: F64, tilt: F64, roll: F64, k1: F64 = 0.0, k2: F64 = 0.0) -> Camera<F64> {
  Camera.of([0.0, 0.0, 0.0, pan, tilt, roll, 1000.0, 960.0, 540.0, k1, k2])
}

test "a level camera faces the far end, with right to the right and up at the top" {
  camera = at_origin(0.0, 0.0, 0.0)
  expect is_near(camera.project(vec3(1.0, 10.0, 2.0)), 1060.0, 340.0)
  expect camera.project(vec3(1.0, -10.0, 2.0)) is none
}

test "pan turns right, tilt turns down, and roll lifts the right side" {
  expect is_near(at_origin(90.0, 0.0, 0.0).project(vec3(5.0, 0.0, 0.0)), 960.0, 540.0)
  expect is_near(at_origin(90.0, 45.0, 0.0).project(vec3(5.0, 0.0, -5.0)), 960.0, 540.0)
  expect is_near(at_origin(0.0, 0.0, 90.0).project(vec3(0.0, 10.0, 1.0)), 1060.0, 540.0)
}

test "the lens bends a point toward the centre, until it folds back" {
  expect is_near(at_origin(0.0, 0.0, 0.0, -0.2, 0.16).project(vec3(5.0, 10.0, 0.0)), 1440.0, 540.0)
  expect at_origin(0.0, 0.0, 0.0, -0.5).direction(vec2(1900.0, 540.0)) is none
}

test "a point along a pixel's ray appears at that pixel" (seed: u64) {
  var rng = random.new(seed)
  [pan, tilt, roll] = [360.0 * rng.float(), 80.0 * rng.float(), 10.0 * rng.normal()]
  k1 = 0.3 * rng.float() - 0.2
  camera = Camera.of([3.0, -18.0, 5.0, pan, tilt, roll, 1400.0, 950.0, 545.0, k1, 0.03])
  (x, y) = (1920.0 * rng.float(), 1080.0 * rng.float())
  direction = camera.direction(vec2(x, y)) else panic("this lens doesn't fold")
  expect is_near(camera.project(camera.pose.at + direction * 15.0), x, y)
}
