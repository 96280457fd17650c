test "the powers agree with floats, from the tiny to the largest that's needed" {
  steps = each(0, 1, 2, 3, 12_345, steps_per_fold, 42 * steps_per_fold + 1) * each(1, -1)
  step = 1.0 / F64(steps_per_fold)
  expected = (F64(steps) * (step - step * step / 2.0)).exp()
  found = grown(steps).divide_to_float(Integer.from_i128(one)) else panic("one isn't 0")
  expect (found / expected - 1.0).abs() < 1e-13
}

test "a power is never under the exact fraction" {
  steps = each(0..40)
  low = Integer.from_int(steps_per_fold).pow(steps)
  high = Integer.from_int(steps_per_fold + 1).pow(steps)
  expect grown(steps).mul(low).compare(Integer.from_i128(one).mul(high)) >= 0
  expect grown(-steps).mul(high).compare(Integer.from_i128(one).mul(low)) >= 0
}

test "a certainty shrinks, but never grows or vanishes" {
  expect shrunk_certainty(each(-(i128(1) << 100), -1, 0)).weight == whole
  expect "{shrunk_certainty(steps_per_fold).rounded_up()}" == "0.3679"
  expect shrunk_certainty(each(42 * i128(steps_per_fold), i128(1) << 120)).weight == 1
}
