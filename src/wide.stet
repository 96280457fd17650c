// What the prelude has for an Int, and not for an i128.
import u128

pub fn gcd(a: i128, b: i128) -> i128 {
  require a >= 0, b >= 0
  claim result >= 0
  claim if a > 0 or b > 0 { result > 0 and a % result == 0 and b % result == 0 }

  if b == 0 { a } else { gcd(b, a % b) }
}

pub fn bit_width(n: i128) -> Int {
  require n >= 0

  u128.wrap(n).bit_width()
}
