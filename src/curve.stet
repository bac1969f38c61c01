// Fits a polynomial in time, of up to the third degree, by weighted least squares.
import math
import ./matrix { Cholesky }

// `weight` is the inverse of the value's variance.
pub data Point { seconds: F64, value: F64, weight: F64 }

// `cost` is the sum of the squared misfits, in standard deviations.
pub type Curve { terms: List<F64>, pub readonly cost: F64 }

// `jerk_deviation` is how large the third derivative is likely to be. Returns none if the points
// don't determine a curve.
pub fn fit(points: [Point], degree: Int, jerk_deviation: F64 = F64.infinity()) -> Curve? {
  require 0 <= degree <= 3

  var curvature = matrix.zeros(degree + 1), pull = List.filled(degree + 1, 0.0)
  for point in points {
    factors = powers(point.seconds)
    for i in 0..=degree {
      pull[i] += point.weight * factors[i] * point.value
      for j in 0..=i { curvature[i][j] += point.weight * factors[i] * factors[j] }
    }
  }

  if degree == 3 { curvature[3][3] += jerk_deviation.powi(-2) }
  var terms = (try Cholesky.of(curvature)).solve(pull)
  terms.grow_to(4, 0.0)
  misfit = points.sum(
    point => point.weight * (point.value - math.dot(terms, powers(point.seconds))).powi(2)
  )
  Curve { cost: misfit + (terms[3] / jerk_deviation).powi(2), terms }
}

// What a cubic's value, rate, acceleration and jerk at 0 are each multiplied by, to give it at t.
pub fn powers(t: F64) -> [F64; 4] { [1.0, t, t * t / 2.0, t * t * t / 6.0] }

pub fn Curve.value(self, t: F64) -> F64 { math.dot(@terms, powers(t)) }

pub fn Curve.rate(self, t: F64) -> F64 { math.dot(@terms[1..], powers(t)[..3]) }

test "a cubic is fitted exactly, and a lower degree leaves a misfit" {
  points = [-2.0, -1.0, 0.0, 1.0, 2.0].map(t => Point { seconds: t, value: t * t * t, weight: 4.0 })
  cubic = fit(points, 3) else panic("there are enough points")
  expect (cubic.value(3.0) - 27.0).abs() < 1e-9 and (cubic.rate(3.0) - 27.0).abs() < 1e-9
  expect cubic.cost < 1e-9 and fit(points, 0)?.cost == 520.0
  expect fit(points[..3], 3) is none
}
