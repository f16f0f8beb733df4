test "ceil_div rounds up on both sides of the largest quotient that takes one division" {
  divisor = each(1, 2, 1000, max_weight, Int.max_value())
  quotient = each(i128(0), i128(1) << 63, -(i128(1) << 63)) + each(-1, 0, 1)
  expect ceil_div(quotient * divisor, divisor) == quotient
  expect ceil_div(quotient * divisor - (divisor - 1), divisor) == quotient
  expect ceil_div(quotient * divisor + 1, divisor) == quotient + 1
}
