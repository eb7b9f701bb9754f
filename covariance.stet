// Measures the shape of a cloud of points. A matrix here is a list of rows that each end at the
// diagonal, so it's either symmetric or lower triangular.

import math
import ./frame { add_multiple }

// The running sums from which a mean and a covariance follow. The points are assumed to lie around
// 0, or else subtracting the mean would lose digits.
pub type Cloud { count: F64, sums: List<F64>, products: List<List<F64>> }
  claim @products.size == @sums.size and is_matrix(@products)

pub spec fn is_matrix(rows: [List<F64>]) -> Bool {
  every row, entries in rows { entries.size == row + 1 }
}

pub spec fn Cloud.dimension(self) -> Int { @sums.size }

pub fn Cloud.new(dimension: Size) -> Cloud {
  claim result.dimension() == dimension

  products = List.filled_by(dimension, row => List.filled(row + 1, 0.0))
  Cloud { count: 0.0, sums: List.filled(dimension, 0.0), products }
}

pub fn Cloud.add(edit self, point: [F64]) {
  proved require point.size == @dimension()

  claim @dimension() == (old self).dimension()

  @count += 1.0
  add_multiple(edit @sums, 1.0, point)
  for row, edit products in @products { add_multiple(edit products, point[row], point[..row + 1]) }
}

pub fn Cloud.mean(self) -> List<F64> { @sums.map(sum => sum / @count) }

pub fn Cloud.covariance(self) -> List<List<F64>> {
  claim is_matrix(result) and result.size == @dimension()

  mean = @mean()
  map_entries(@products, (row, column, sum) => sum / @count - mean[row] * mean[column])
}

// Returns the triangle that gives the matrix when it's multiplied by its transpose, or none if the
// matrix isn't positive definite.
pub fn cholesky(matrix: [List<F64>]) -> List<List<F64>>? {
  proved require is_matrix(matrix)

  claim if result is some(factor) { is_matrix(factor) and factor.size == matrix.size }

  var triangle = List<List<F64>>()
  for row, entries in matrix {
    var solved = solve(triangle, entries[..row])
    square = entries[row] - math.dot(solved, solved)
    if not (square > 0.0) { return none }
    solved.push(square.sqrt())
    triangle.push(solved)
  }

  triangle
}

// Returns the vector that the triangle turns into `target`.
pub fn solve(triangle: [List<F64>], target: [F64]) -> List<F64> {
  require triangle.size == target.size
  proved require is_matrix(triangle)

  claim result.size == target.size

  var solved = List<F64>()
  for row, entries in triangle {
    solved.push((target[row] - math.dot(entries[..row], solved)) / entries[row])
  }

  solved
}

// Says whether the variance is under the limit in every direction, and not just along the axes.
pub fn is_variance_under(covariance: [List<F64>], limit: F64) -> Bool {
  proved require is_matrix(covariance)

  room = map_entries(covariance, (row, column, entry) => {
    if row == column { limit - entry } else { -entry }
  })

  cholesky(room) is not none
}

fn map_entries(matrix: [List<F64>], f: fn(Size, Size, F64) -> F64) -> List<List<F64>> {
  proved require is_matrix(matrix)

  List.filled_by(matrix.size, row => {
    List.filled_by(row + 1, column => f(row, column, matrix[row][column]))
  })
}
