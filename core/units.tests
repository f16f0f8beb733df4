test "divide rounds down on both sides of the largest quotient that takes one division" {
  divisor = each(1, 2, 1000, max_weight, Int.max_value())
  quotient = each(i128(0), i128(1) << 63, -(i128(1) << 63)) + each(-1, 0, 1)
  expect divide(quotient * divisor, divisor) == (quotient, 0)
  expect divide(quotient * divisor + (divisor - 1), divisor) == (quotient, divisor - 1)
  expect divide(quotient * divisor - 1, divisor) == (quotient - 1, divisor - 1)
}
