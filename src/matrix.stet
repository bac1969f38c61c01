// The small dense linear algebra that the fits need.

// A list of rows.
pub type Matrix = List<List<F64>>

pub fn zeros(size: Int) -> Matrix { List.filled(size, List.filled(size, 0.0)) }

// A symmetric matrix, factored as `lower` times its transpose.
pub type Cholesky { pub readonly lower: Matrix }

// Reads only the lower triangle. Returns none unless the matrix is positive definite by more than
// rounding error.
pub fn Cholesky.of(matrix: Matrix) -> Cholesky? {
  var lower = zeros(matrix.size)
  for i, row in matrix {
    for j in 0..=i {
      var rest = row[j]
      for k in 0..j { rest -= lower[i][k] * lower[j][k] }
      if j < i {
        lower[i][j] = rest / lower[j][j]
      } else if rest > 1e-14 * row[i].abs() {
        lower[i][i] = rest.sqrt()
      } else {
        return none
      }
    }
  }

  Cholesky { lower }
}

// Returns the x for which matrix * x = right.
pub fn Cholesky.solve(self, right: [F64]) -> List<F64> {
  require right.size == @lower.size

  var x = copy right
  for i in 0..x.size {
    for k in 0..i { x[i] -= @lower[i][k] * x[k] }
    x[i] /= @lower[i][i]
  }

  for i in reverse 0..x.size {
    for k in i + 1..x.size { x[i] -= @lower[k][i] * x[k] }
    x[i] /= @lower[i][i]
  }

  x
}

// The result is exactly symmetric.
pub fn Cholesky.inverse(self) -> Matrix {
  size = @lower.size
  columns =
    List.filled_by(size, j => @solve(List.filled_by(size, i => if i == j { 1.0 } else { 0.0 })))
  List.filled_by(size, i => List.filled_by(size, j => columns[min(i, j)][max(i, j)]))
}

test "a system is solved, and its matrix inverted" {
  factor = Cholesky.of([[4.0, 2.0], [2.0, 5.0]]) else panic("it's positive definite")
  expect factor.lower == [[2.0, 0.0], [1.0, 2.0]]
  expect factor.solve([8.0, 12.0]) == [1.0, 2.0]
  expect factor.inverse() == [[0.3125, -0.125], [-0.125, 0.25]]
}

test "a matrix that's singular, indefinite or not a number has no factor" {
  expect Cholesky.of([[1.0, 2.0], [2.0, each(4.0, 3.0, F64.infinity(), F64.nan())]]) is none
}
