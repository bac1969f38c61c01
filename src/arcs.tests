import random
import ./scene

// Falls across the picture, and bounces at 0.3 s.
fn bouncing(t: F64) -> Vec2<F64> {
  vec2(200.0 + 900.0 * t, 800.0 - 600.0 * (t - 0.3).abs() + 400.0 * (t - 0.3).powi(2))
}

fn track_of(path: fn(F64) -> Vec2<F64>, per_second: Int = 60, noise: F64 = 0.5) -> Track {
  var rng = random.new(1)
  scene.frame_times(per_second * 6 / 10, per_second, 8ms).map(time => Frame {
    time,
    pixel: path(time.float_seconds()) + vec2(rng.normal(), rng.normal()) * noise,
  })
}

fn sizes(track: Track) -> List<Int> { find(track, 0.5).steps.map(arc => arc.size) }

test "a bounce ends one arc and starts another, and each follows the ball" {
  per_second = each(30, 60, 240)
  found = find(track_of(bouncing, per_second), 0.5)
  expect found.steps.map(arc => arc.all(step => step.time < 301ms)) == [true, false]
  for step in found.steps.join([]) {
    t = step.time.float_seconds()
    expect (step.pixel - bouncing(t)).length() < 1.5
    if (t - 0.3).abs() > 0.001 {
      expect (step.velocity - (bouncing(t + 1e-6) - bouncing(t)) * 1e6).length() < 60.0
    }
  }
}

test "strays are left out, and a long gap ends an arc" {
  var track = track_of(bouncing)
  expect sizes(track) == [18, 18]
  track[8].pixel.x += 6.0
  track[25].pixel = vec2(0.0, 0.0)
  expect sizes(track) == [17, 17]
  track.remove_range(5, 13)
  expect sizes(track) == [5, 5, 17]
}

test "a still ball, pure noise and a few frames have no arcs" {
  expect sizes(track_of(_ => vec2(500.0, 500.0), noise: each(0.0, 0.5, 100.0))) == []
  expect sizes(track_of(bouncing).first_items(each(0, 1, 3))) == []
}

test "the noise is what the frames show, unless that's less than was stated" {
  expect find(track_of(bouncing, 240), 1.0).noise == 1.0
  expect (find(track_of(bouncing, 240, 1.2), 0.5).noise - 1.2).abs() < 0.15
}

test "a slow camera's arc may have a stray among its first frames" {
  var track = track_of(bouncing, 25)
  track[each(1..4)].pixel.y += 30.0
  expect sizes(track) == [7, 7]
}

test "a distant ball, which moves only a few pixels, has its arcs" {
  expect sizes(track_of(t => vec2(500.0 + 30.0 * t, 300.0))).sum() == 36
}
