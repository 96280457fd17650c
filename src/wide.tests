test "they agree with an Int's own" (a: Size, b: Size) {
  expect gcd(a, b) == a.gcd(b) and bit_width(a) == a.bit_width()
}

test "they go on past an Int" {
  huge = i128(1) << 70
  expect gcd(6 * huge, 15 * huge) == 3 * huge and gcd(huge + 1, huge) == 1
  expect bit_width(huge - 1) == 70 and bit_width(huge) == 71
}
