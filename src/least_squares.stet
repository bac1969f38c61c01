// Nonlinear least squares, by the Levenberg-Marquardt method.
import extra/dual { Dual }
import ./matrix { Cholesky, Matrix }

// A sum of squared residuals near some parameters. `curvature` is J'J and `descent` is -J'r.
pub data Fit<n> { parameters: [F64; n], cost: F64, curvature: Matrix, descent: List<F64> }

// Returns the local minimum that's downhill from `start`, or none if the search doesn't settle.
// Each residual is in standard deviations, and `residuals` returns none for impossible parameters.
pub fn minimize<n>(
  start: [F64; n],
  residuals: fn([Dual<F64, n>; n]) -> List<Dual<F64, n>>?,
) -> Fit<n>? {
  var best = try fit_at(start, residuals), damping = 1.0
  for _ in 0..300 {
    var damped = copy best.curvature
    for i in 0..n { damped[i][i] *= 1.0 + damping }
    step = (try Cholesky.of(damped)).solve(best.descent)
    var moved = copy best.parameters
    for i in 0..n { moved[i] += step[i] }
    next = fit_at(moved, residuals)
    if next is some(found) and found.cost < best.cost {
      is_settled = damping < 1e-6 and best.cost - found.cost < 1e-6
      best = found
      if is_settled { return best }
      damping /= 5.0
    } else {
      damping *= 4.0
      if damping > 1e6 { return best }  // Not even a tiny step goes downhill.
    }
  }

  none
}

fn fit_at<n>(
  parameters: [F64; n],
  residuals: fn([Dual<F64, n>; n]) -> List<Dual<F64, n>>?,
) -> Fit<n>? {
  var fit = Fit { parameters, cost: 0.0, curvature: matrix.zeros(n), descent: List.filled(n, 0.0) }
  for residual in try residuals(Dual.variables(parameters)) {
    fit.cost += residual.v * residual.v
    for i in 0..n {
      fit.descent[i] -= residual.d[i] * residual.v
      for j in 0..n { fit.curvature[i][j] += residual.d[i] * residual.d[j] }
    }
  }

  fit
}

test "the search follows Rosenbrock's curved valley to its bottom" {
  fit = minimize([-1.2, 1.0], ([x, y]) => [10.0 * (y - x * x), 1.0 - x].list())
    else panic("it settles")
  expect fit.parameters.all(value => (value - 1.0).abs() < 1e-6)
}
