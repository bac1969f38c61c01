import random
import ./pairing
import ./scene

fn drive(t: F64) -> Vec3<F64> {
  vec3(1.0, -6.0, 1.2) + vec3(3.0, -25.0, -3.0) * t + vec3(-1.0, 6.0, -8.0) * (t * t)
}

// Returns 0.2 s of fixes. The pixel error is always stated as 0.5.
fn fixes_of(noise: F64, seed: Int, path: fn(F64) -> Vec3<F64>, per_second: Int = 120) -> List<Fix> {
  var rng = random.new(u64(seed))
  times = scene.frame_times(per_second / 5, per_second)
  first = scene.film(scene.left, times, noise, edit rng, path)
  second = scene.film(scene.right, times, noise, edit rng, path)
  rig = scene.exact_rig()
  pairing.pair_frames(first, second, 0s).filter_map(pair => rig.triangulate(pair, Vec3.zero()))
}

fn followed(fixes: [Fix]) -> Flight { follow(fixes, 0s) else panic("they make a path") }

test "exact fixes give back the path and its velocity" {
  flight = followed(fixes_of(0.0, 1, drive))
  expect flight.fixes.size == 24 and flight.scatter() == 1.0
  expect (flight.position(0.2) - drive(0.2)).length() < 0.0005
  expect (flight.velocity(0.1) - vec3(2.8, -23.8, -4.6)).length() < 0.01
}

test "one fix isn't a path" { expect follow(fixes_of(0.0, 1, drive)[..1], 10ms) is none }

test "a stray fix is left out, wherever it is" {
  stray = each(0..24)
  flight = followed(fixes_of(0.5, 1, t => {
    drive(t) + vec3(0.0, 0.0, if (t * 120.0).round() == F64(stray) { 0.1 } else { 0.0 })
  }))

  expect flight.fixes.size == 23
  expect (flight.position(0.1) - drive(0.1)).length() < 0.01
}

test "a stray that only shows in how its rays miss is left out" {
  var fixes = fixes_of(0.5, 1, drive)
  fixes[each(0, 10, 23)].miss.v += 0.06
  expect followed(fixes).fixes.size == 23
}

test "the flight ends at a racket" {
  flight = followed(fixes_of(0.5, 1, t => drive(t) + vec3(0.0, 45.0, 6.0) * max(t - 0.12, 0.0)))
  expect flight.fixes.size == 15
}

// The score's mean would be 1 if the path had as much jerk as the fit allows for.
test "the covariance matches the scatter, even if the pixel error was understated" {
  (noise, up) = (each(0.5, 1.0), vec3(0.0, 0.0, 1.0))
  var score = 0.0, velocity_score = 0.0
  for seed in 0..100 {
    flight = fit(fixes_of(noise, seed, drive), 0s) else panic("they make a path")
    score += (flight.position(0.2) - drive(0.2)).z.powi(2) / flight.covariance(0.2, up, up) / 100.0
    velocity_score += ((flight.velocity(0.2).z + 6.2) / flight.velocity_deviation(0.2, up)).powi(2)
      / 100.0
  }

  expect 0.5 < score < 1.25
  expect 0.25 < velocity_score < 1.25
}

test "the quantile is chi-squared's while the stated pixel error holds" {
  expect (followed(fixes_of(0.0, 1, drive)).quantile(0.01) - 9.2103).abs() < 0.0001
}

// Chi-squared's would miss about 1 in 20 of these.
test "the quantile allows for a scatter that's estimated from only 6 fixes" {
  var missed = 0
  (right, up) = (vec3(1.0, 0.0, 0.0), vec3(0.0, 0.0, 1.0))
  for seed in 0..500 {
    flight = fit(fixes_of(1.5, seed, drive, 30), 0s) else panic("they make a path")
    error = flight.position(0.18) - drive(0.18)
    [xx, xz, zz] = [
      flight.covariance(0.18, right, right),
      flight.covariance(0.18, right, up),
      flight.covariance(0.18, up, up),
    ]
    squared = (zz * error.x * error.x - 2.0 * xz * error.x * error.z + xx * error.z * error.z)
      / (xx * zz - xz * xz)
    if squared > flight.quantile(0.01) { missed += 1 }
  }

  expect 1 <= missed <= 10
}
