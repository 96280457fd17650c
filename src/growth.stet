// An exponential in exact arithmetic: the powers of 1 + 2^-32, in fixed point and rounded up.

part proofs/growth

import big { Integer }
import ./chance { Chance, whole }

// This many steps multiply a number by nearly e.
pub const steps_per_fold = 1 << 32

// This many take a certainty down to under 1e-18, which is one unit of weight.
pub const negligible_steps = 42 * steps_per_fold

const fraction_bits = 126
pub const one: i128 = i128(1) << fraction_bits
const step_up: i128 = one + one / steps_per_fold
const step_down: i128 = one - one / (steps_per_fold + 1)

// With `rise(-steps)` below it, this is the exact power as a fraction.
spec fn rise(steps: Int) -> Int {
  claim result >= 1

  Int(steps_per_fold + 1).power(steps) * Int(steps_per_fold).power(-steps)
}

// Says that `small`, after growing by exactly this many steps, is still at most `large`.
pub spec fn stays_under(small: Int, large: Int, steps: Int) -> Bool {
  opaque
  small * rise(steps) <= large * rise(-steps)
}

// Returns `one` after it has grown by this many steps, or shrunk if they're negative.
pub fn grown(steps: i128) -> Integer {
  claim result.value() == rounded_growth(steps)

  if steps == 0 { return Integer.from_i128(one) }
  if steps == 1 { return Integer.from_i128(step_up) }
  if steps == -1 { return Integer.from_i128(step_down) }
  half = grown(steps / 2)
  product(product(half, half), grown(steps % 2))
}

// Returns a certainty after it has shrunk by this many steps. It never reaches 0.
pub fn shrunk_certainty(steps: i128) -> Chance {
  claim result.weight > 0
  claim result.weight == whole or stays_under(whole, result.weight, -steps)

  proof growth_is_enough(-max(steps, 0))
  proof product_is_enough(whole, whole, 0, rounded_growth(-max(steps, 0)), -max(steps, 0))
  weight = product(Integer.from_int(whole), grown(-max(steps, 0))).to_int()
  Chance { weight: weight else panic("it doesn't grow") }
}

fn product(a: Integer, b: Integer) -> Integer {
  claim result.value() == rounded_product(a.value(), b.value())

  a.mul(b).sub_int(1).shr(fraction_bits).add_int(1)
}
