expect Operation.add.apply(7.0, 2.0) == 9.0
expect Operation.subtract.apply(7.0, 2.0) == 5.0
expect Operation.multiply.apply(7.0, 2.0) == 14.0
expect Operation.divide.apply(7.0, 2.0) == 3.5
expect Operation.min.apply(7.0, 2.0) == 2.0
expect Operation.max.apply(7.0, 2.0) == 7.0
expect Operation.gate.apply(7.0, 2.0) == 7.0
expect Operation.negate.apply(7.0, 0.0) == -7.0
expect Operation.abs.apply(-7.0, 0.0) == 7.0
expect Operation.floor.apply(-1.5, 0.0) == -2.0
expect Operation.sqrt.apply(9.0, 0.0) == 3.0
expect Operation.sin.apply(0.0, 0.0) == 0.0
expect Operation.cos.apply(0.0, 0.0) == 1.0

test "a comparison gives 1 or 0, and a NaN is neither less than nor equal to anything" {
  lefts = [1.0, 2.0, 3.0, F64.nan()]
  expect lefts.map(left => Operation.less.apply(left, 2.0)) == [1.0, 0.0, 0.0, 0.0]
  expect lefts.map(left => Operation.less_or_equal.apply(left, 2.0)) == [1.0, 1.0, 0.0, 0.0]
  expect lefts.map(left => Operation.equal.apply(left, 2.0)) == [0.0, 1.0, 0.0, 0.0]
}

// The proofs share `apply` with the machine, so only tests can tell one operation from another.
test "min and max give the smaller and the larger operand, in either order" {
  (low, high) = each((2.0, 7.0), (-7.0, 2.0), (-0.0, 0.0))
  (left, right) = each((low, high), (high, low))
  expect Operation.min.apply(left, right).bits() == low.bits()
  expect Operation.max.apply(left, right).bits() == high.bits()
}

test "min and max pass on a NaN" {
  (left, right) = each((F64.nan(), 1.0), (1.0, F64.nan()))
  expect each(Operation.min, Operation.max).apply(left, right).is_nan()
}

test "negate, abs and floor are right for a positive number too" {
  expect [Operation.negate, :abs, :floor].map(one => one.apply(2.75, 0.0)) == [-2.75, 2.75, 2.0]
}

test "sin and cos have their known values at one radian each way" {
  sign = each(1.0, -1.0)
  expect Operation.sin.apply(sign, 0.0).round_to(12) == sign * 0.841470984808
  expect Operation.cos.apply(sign, 0.0).round_to(12) == 0.540302305868
}

test "a huge angle still has a sine and a cosine" {
  expect each(Operation.sin, Operation.cos).apply(1e300, 0.0).abs() <= 1.0
}

test "only zero is false" {
  expect not is_true(each(0.0, -0.0))
  expect is_true(each(1.0, -0.5, F64.nan()))
}
