import random
import vectors { Vec2, vec2 }
import ./scene

const saved = scene.exact(scene.left)

// What a camera that's really at `truth` sees.
fn sighted(truth: [F64; 11], noise: F64 = 0.0, seed: u64 = 1) -> List<SeenMark> {
  var rng = random.new(seed)
  scene.sight_marks(Camera.of(truth), noise, edit rng)
}

// The first few marks, each of which is off by its offset.
fn off_by(offsets: [Vec2<F64>]) -> List<SeenMark> {
  exact = sighted(scene.left)
  List.filled_by(offsets.size, i => SeenMark { ..exact[i], pixel: exact[i].pixel + offsets[i] })
}

test "the figure is the root mean square of the marks' distances" {
  seen = off_by([vec2(3.0, -4.0), vec2(0.0, 0.0), vec2(-1.0, 0.0), vec2(3.0, 1.0)])
  found = check(saved, seen, 1.0)
  expect found.mark_count == 4 and (found.rms_pixels - 3.0).abs() < 1e-9
}

test "marks are in place up to exactly 2.5 times the pixel error, before rounding" {
  pixel_error = each(0.5, 1.0, 4.0)
  expect check(saved, off_by([vec2(1.5, -2.0) * pixel_error; 4]), pixel_error).is_in_place
  expect not check(saved, off_by([vec2(1.5, -2.0001) * pixel_error; 4]), pixel_error).is_in_place
}

test "a camera that stayed is in place, and one that turned by 0.1 degrees isn't" {
  (seed, angle) = (each(0..20), each(3, 4))
  calibrated = scene.calibrated(scene.left, 0.5, 100 + u64(seed))
  expect check(calibrated, sighted(scene.left, 0.5, u64(seed)), 0.5).is_in_place

  var turned = scene.left
  turned[angle] += each(-0.1, 0.1)
  expect not check(calibrated, sighted(turned, 0.5, u64(seed)), 0.5).is_in_place
}

test "it takes 4 marks, even if they're all on one line" {
  expect check(saved, sighted(scene.left)[..each(0..4)], 1.0) fails :too_few_marks
  seen = sighted(scene.left)[..4]
  expect seen.all(one => one.mark.across == :far_baseline) and check(saved, seen, 1.0).is_in_place
}

test "the first mark that's behind the camera is named" {
  at_the_net = scene.exact([0.0, 0.0, 2.0, 0.0, 10.0, 0.0, 1450.0, 960.0, 540.0, 0.0, 0.0])
  seen = sighted(scene.left)
  expect check(at_the_net, seen, 1.0) fails :behind(_)
  _ = check(at_the_net, seen, 1.0) catch :behind(mark) {
    expect mark.label() == "near-service/centre"
  }
}

test "a camera whose numbers overflow is never in place" {
  var damaged = scene.left
  damaged[9] = each(1e300, F64.max_value())
  damaged[10] = each(0.0, -F64.max_value())
  expect not check(scene.exact(damaged), sighted(scene.left), each(1.0, 1e308)).is_in_place
}
