import random
import ./pairing { Frame }
import ./scene { exact_rig }

const still = vec3(0.0, 0.0, 0.0)
const ball = vec3(2.0, -11.0, 0.3)

fn pixel_of(truth: [F64; 11], point: Vec3<F64>) -> Vec2<F64> {
  Camera.of(truth).project(point) else panic("it's in view")
}

fn pair_of(first: Vec2<F64>, second: Vec2<F64>, gap: Duration = 0s) -> Pair {
  pairing.pair_frames(
    [Frame { time: 0s, pixel: first }],
    [Frame { time: gap, pixel: second }],
    5ms,
  )[0]
}

fn locate(rig: Rig, pair: Pair, velocity: Vec3<F64> = still) -> Fix {
  rig.triangulate(pair, velocity) else panic("the rays cross")
}

fn seen_at(point: Vec3<F64>) -> Pair {
  pair_of(pixel_of(scene.left, point), pixel_of(scene.right, point))
}

test "exact pixels give the exact point" {
  point = vec3(each(-5.0, 0.0, 5.0), each(-11.0, 0.0, 12.0), each(0.0, 2.0))
  fix = locate(exact_rig(), seen_at(point))
  expect (fix.value() - point).length() < 1e-9 and fix.miss.v.abs() < 1e-9
}

test "the ball's travel between the two frames is allowed for" {
  velocity = vec3(8.0, -40.0, -7.0)
  pair = pair_of(
    pixel_of(scene.left, ball - velocity * 0.002),
    pixel_of(scene.right, ball + velocity * 0.002),
    4ms,
  )
  expect (locate(exact_rig(), pair, velocity).value() - ball).length() < 1e-9
  expect (locate(exact_rig(), pair, still).value() - ball).length() > 0.05
}

test "a clock's error moves the ball as a wrong timestamp would" {
  velocity = vec3(8.0, -40.0, -7.0)
  late = pair_of(pixel_of(scene.left, ball), pixel_of(scene.right, ball - velocity * 0.0001))
  predicted = shift(locate(exact_rig(100us), seen_at(ball), velocity).position, clock_source)
  moved = locate(exact_rig(), late, velocity).value() - ball
  expect (moved - predicted).length() < 0.01 * moved.length()
}

test "rays that are parallel, or that part, give no position" {
  twice = Rig(scene.exact(scene.left), scene.exact(scene.left), 0.5, 0s)
  expect twice.triangulate(pair_of(vec2(900.0, 500.0), vec2(each(900.0, 950.0), 500.0)), still)
    is none
  expect exact_rig().triangulate(pair_of(vec2(0.0, 500.0), vec2(1920.0, 500.0)), still) is none
}

// Over 1,000 tries, a mean of 3 has a standard error of 0.08, and a mean of 1 has 0.045.
test "noisy pixels scatter the position and the miss as the derivatives predict" {
  (rig, exact) = (exact_rig(), seen_at(ball))
  var rng = random.new(1), position_score = 0.0, miss_score = 0.0
  for _ in 0..1000 {
    first = exact.first.pixel + vec2(rng.normal(), rng.normal()) * 0.5
    fix = locate(rig, pair_of(first, exact.second.pixel + vec2(rng.normal(), rng.normal()) * 0.5))
    error = fix.value() - ball
    position_score += error.dot(fix.weight.apply(error)) / 1000.0
    miss_score += fix.miss.v * fix.miss.v / pixel_variance(fix.miss) / 1000.0
  }

  expect 2.75 < position_score < 3.25 and 0.85 < miss_score < 1.15
}

// The variance is scaled up for marks that happen to fit badly, and never down, so it errs high.
test "noisy calibrations scatter the position as the derivatives predict" {
  var score = 0.0
  for seed in 0..40 {
    rig = Rig(
      scene.calibrated(scene.left, 0.5, u64(seed)),
      scene.calibrated(scene.right, 0.5, u64(seed + 100)),
      0.5,
      0s,
    )
    fix = locate(rig, seen_at(ball))
    error = fix.value() - ball
    score += error.x * error.x / shared_variance(fix.position.x) / 120.0
    score += error.y * error.y / shared_variance(fix.position.y) / 120.0
    score += error.z * error.z / shared_variance(fix.position.z) / 120.0
  }

  expect 0.5 < score < 1.25
}
