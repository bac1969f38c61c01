// Simulates shots with drag, spin and a skid, none of which the program's own model has.
import math { pi }
import random { Rng }
import vectors { Vec3, vec3 }
import ./pairing { Track }
import ./scene

// Every shot touches down at this many seconds, and is known for as long again afterward.
pub const touchdown = 0.3
const tick = 0.0005

// The ball's centre at each tick.
pub type Shot { points: List<Vec3<F64>> }

// `topspin` is the lift coefficient, and is negative for a slice.
pub fn Shot.new(x: F64, y: F64, velocity: Vec3<F64>, topspin: F64 = 0.2) -> Shot {
  landing = vec3(x, y, 0.0335)
  var points = fly(landing, velocity, topspin, -tick).reversed()

  // The ball is squashed for 4.5 ms, as friction takes 30% of its speed along the ground.
  (ground, contact) = (vec3(velocity.x, velocity.y, 0.0), 9.0 * tick)
  for i in 1..9 {
    part = F64(i) / 9.0
    squash = vec3(0.0, 0.0, velocity.z * contact / pi * (pi * part).sin())
    points.push(landing + ground * (contact * part * (1.0 - 0.15 * part)) + squash)
  }

  rebound = ground * 0.7 + vec3(0.0, 0.0, -0.75 * velocity.z)
  Shot { points: points + fly(landing + ground * (0.85 * contact), rebound, 0.25, tick) }
}

fn fly(start: Vec3<F64>, velocity: Vec3<F64>, topspin: F64, step: F64) -> List<Vec3<F64>> {
  spin_axis = vec3(-velocity.y, velocity.x, 0.0).normalize_or_zero() * topspin
  var points: List<Vec3<F64>> = [start], at = start, speed = velocity
  for _ in 0..600 {
    air = (spin_axis.cross(speed) - speed * 0.55) * (0.036 * speed.length())
    change = (air - vec3(0.0, 0.0, 9.81)) * step
    at += (speed + change / 2.0) * step
    speed += change
    points.push(at)
  }

  points
}

pub fn Shot.at(self, seconds: F64) -> Vec3<F64> {
  ticks = seconds / tick
  i = ticks.floor().to_int() else panic("it's finite")
  @points[i].mix(@points[i + 1], ticks - F64(i))
}

// Films 0.55 s with both of the scene's cameras, the second of which runs `lag` behind.
pub fn film(
  path: fn(F64) -> Vec3<F64>,
  edit rng: Rng,
  noise: F64 = 0.5,
  per_second: Int = 120,
  lag: Duration = 1ms,
) -> (Track, Track) {
  (count, start) = (per_second * 55 / 100, rng.below(1_000_000 / per_second) * 1us)
  first = scene.film(scene.left, scene.frame_times(count, per_second, start), noise, edit rng, path)
  (
    first,
    scene.film(
      scene.right,
      scene.frame_times(count, per_second, start + lag),
      noise,
      edit rng,
      path,
    ),
  )
}
