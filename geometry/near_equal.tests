test "measurements that only differ by rounding count as equal, at any scale" {
  size = each(1e-100, 0.3, 1.0, 1e100)
  near = size * (1.0 + each(-1e-7, -F64.epsilon(), 0.0, F64.epsilon(), 1e-7))
  expect not is_under(near, size) and is_at_least(near, size) and near < just_above(size)
  expect ceil(9.0 * near / size) == 9.0
}

test "measurements that differ by one part in ten thousand aren't equal" {
  size = each(1e-100, 0.3, 1.0, 1e100)
  expect is_under(size, size * 1.0001) and not is_at_least(size, size * 1.0001)
  expect is_at_least(size * 1.0001, size) and ceil(9.001) == 10.0
}

expect is_under(1e100, F64.infinity()) and is_at_least(0.0, 0.0) and not is_under(0.0, 0.0)
