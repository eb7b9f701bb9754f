test "a cloud gives its mean and covariance" {
  var cloud = Cloud.new(2)
  for point in [[0.0, 0.0], [2.0, 2.0], [0.0, 2.0], [2.0, 8.0]] { cloud.add(point) }
  expect cloud.mean() == [1.0, 3.0]
  expect cloud.covariance() == [[1.0], [2.0, 9.0]]
}

test "a matrix is factored, and the factor solves for a vector" {
  triangle = cholesky([[4.0], [12.0, 37.0], [-16.0, -43.0, 98.0]]) else panic("it's definite")
  expect triangle == [[2.0], [6.0, 1.0], [-8.0, 5.0, 3.0]]
  expect solve(triangle, [2.0, 8.0, 11.0]) == [1.0, 2.0, 3.0]
}

expect cholesky([[1.0], [1.0, 1.0]]) is none

test "a long diagonal counts as a large variance" {
  expect is_variance_under([[3.0], [2.0, 3.0]], 5.1)
  expect not is_variance_under([[3.0], [2.0, 3.0]], 4.9)
}
