// The laws of exact growth, and why the rounded powers are never under it.
part of growth

spec fn rounded_product(a: Int, b: Int) -> Int { (a * b - 1).floor_div(one) + 1 }

// What `grown` works out, in a form that a sum in a claim can use.
pub spec fn rounded_growth(steps: Int) -> Int {
  claim result > 0
  decreases max(steps, -steps)

  if steps == 0 { return one }
  if steps == 1 { return step_up }
  if steps == -1 { return step_down }
  half = rounded_growth(steps / 2)
  rounded_product(rounded_product(half, half), rounded_growth(steps % 2))
}

proof fn exponents_add(base: Int, x: Int, y: Int) {
  claim base.power(x + y) * base.power(-x) * base.power(-y)
    == base.power(-x - y) * base.power(x) * base.power(y)

  power_of_sum(base, max(-x, 0), max(-y, 0))
  power_of_sum(base, max(x + y, 0), max(-x, 0) + max(-y, 0))
  power_of_sum(base, max(x, 0), max(y, 0))
  power_of_sum(base, max(-x - y, 0), max(x, 0) + max(y, 0))
}

proof fn rises_add(x: Int, y: Int) {
  claim rise(x + y) * rise(-x) * rise(-y) == rise(-x - y) * rise(x) * rise(y)

  exponents_add(steps_per_fold + 1, x, y)
  exponents_add(steps_per_fold, -x, -y)
}

proof fn fractions_chain(
  a: Int,
  b: Int,
  c: Int,
  up_x: Int,
  down_x: Int,
  up_y: Int,
  down_y: Int,
  up: Int,
  down: Int,
) {
  require up_x > 0, down_x > 0, up_y > 0, down_y > 0, up > 0, down > 0
  require a * up_x <= b * down_x, b * up_y <= c * down_y, up * down_x * down_y == down * up_x * up_y
  claim a * up <= c * down
}

pub proof fn growth_chains(a: Int, b: Int, c: Int, x: Int, y: Int) {
  require stays_under(a, b, x), stays_under(b, c, y)
  claim stays_under(a, c, x + y)

  rises_add(x, y)
  fractions_chain(a, b, c, rise(x), rise(-x), rise(y), rise(-y), rise(x + y), rise(-x - y))
}

pub proof fn growth_scales(small: Int, large: Int, steps: Int, factor: Int) {
  require factor > 0
  claim stays_under(small * factor, large * factor, steps) == stays_under(small, large, steps)
}

pub proof fn growth_adds(a: Int, b: Int, c: Int, d: Int, steps: Int) {
  require stays_under(a, b, steps), stays_under(c, d, steps)
  claim stays_under(a + c, b + d, steps)
}

pub proof fn no_growth(small: Int, large: Int) {
  claim stays_under(small, large, 0) == (small <= large)
}

// Nothing grows out of nothing, and nothing that shrinks passes what it was under.
pub proof fn plainly_under(small: Int, large: Int, steps: Int) {
  require large >= 0, small <= 0 or (small <= large and steps <= 0)
  claim stays_under(small, large, steps)

  if small > 0 {
    power_grows_with_base(steps_per_fold, steps_per_fold + 1, -steps)
  }
}

pub proof fn growth_weakens(
  small: Int,
  large: Int,
  steps: Int,
  smaller: Int,
  larger: Int,
  fewer: Int,
) {
  require stays_under(small, large, steps), smaller <= small, 0 <= large <= larger, fewer <= steps
  claim stays_under(smaller, larger, fewer)

  growth_chains(smaller, small, large, 0, steps)
  plainly_under(large, larger, fewer - steps)
}

proof fn product_is_enough(start: Int, a: Int, x: Int, b: Int, y: Int) {
  require a > 0, b > 0, stays_under(start, a, x), stays_under(one, b, y)
  claim stays_under(start, rounded_product(a, b), x + y)

  growth_chains(start * one, a * one, b * a, x, y)
  growth_weakens(start * one, b * a, x + y, start * one, rounded_product(a, b) * one, x + y)
}

pub proof fn growth_is_enough(steps: Int) {
  claim stays_under(one, rounded_growth(steps), steps)
  decreases max(steps, -steps)

  if steps < -1 or steps > 1 {
    half = rounded_growth(steps / 2)
    growth_is_enough(steps / 2)
    growth_is_enough(steps % 2)
    product_is_enough(one, half, steps / 2, half, steps / 2)
  }
}

pub proof fn certainty_shrinks_to_a_unit() {
  claim stays_under(whole, 1, -negligible_steps)

  // The rounded power is a constant, which the prover works out.
  growth_is_enough(-negligible_steps)
}
