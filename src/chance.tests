fn printed(weight: Weight) -> Text { "{Chance { weight }}" }

test printed {
  0                => "0"
  1                => "1e-18"
  125_000_000_000  => "1.25e-7"
  whole / 1000 - 1 => "9.99999999999999e-4"
  whole / 1000     => "0.001"
  whole / 80       => "0.0125"
  whole            => "1"
}

test "what's printed reads back as the same chance" (chance: Chance) {
  expect Chance.read("{chance}") == chance
}

// Reads a figure as a person would, without the Decimal that prints it.
fn weight_of(figure: Str) -> i128 {
  (mantissa, exponent) = figure.cut('e')
  (units, fraction) = mantissa.cut('.')
  places = fraction else ""
  digits = "{units}{places}".to_int() else panic("not digits")
  power = 18 - places.size + ((exponent else "0").to_int() else panic("not an exponent"))
  i128(digits) * 10.pow(power)
}

test "at every magnitude, the printed figure is the next one of four digits at or above" {
  step = 10.pow(each(0..=14))
  digits = each(1000, 1001, 1010, 1200, 5555, 9990, 9999)
  weight = digits * step
  expect weight_of(rounded(weight)) == weight
  expect weight_of(rounded(weight + 1)) == weight + step
  expect weight_of(rounded(weight + step - 1)) == if step == 1 { weight } else { weight + step }
}

test "a figure of fewer than four digits is printed in full" {
  for weight in 0..1000 { expect weight_of(rounded(weight)) == weight }
}

test "a chance is read exactly, or not at all" {
  expect Chance.read("0.1") == Chance { weight: whole / 10 }
  expect Chance.read("1e-6") == Chance { weight: whole / 1_000_000 }
  expect Chance.read(each("", "-0.1", "1.01", "1e-19", "5%", "nan")) is none
}

fn rounded(weight: Weight) -> Text { "{Chance { weight }.rounded_up()}" }

test rounded {
  0              => "0"
  9999           => "9.999e-15"
  10_001         => "1.001e-14"
  whole / 10     => "0.1"
  whole / 10 + 1 => "0.1001"
  whole / 3      => "0.3334"
  whole - 1      => "1"
}
