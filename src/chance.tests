fn printed(weight: Weight) -> Text { "{Chance { weight }}" }

test printed {
  0                => "0"
  1                => "1e-18"
  125_000_000_000  => "1.25e-7"
  whole / 1000 - 1 => "9.99999999999999e-4"
  whole / 1000     => "0.001"
  whole / 80       => "0.0125"
  whole            => "1"
}

test "what's printed reads back as the same chance" (chance: Chance) {
  expect Chance.read("{chance}") == chance
}

test "a chance is read exactly, or not at all" {
  expect Chance.read("0.1") == Chance { weight: whole / 10 }
  expect Chance.read("1e-6") == Chance { weight: whole / 1_000_000 }
  expect Chance.read(each("", "-0.1", "1.01", "1e-19", "5%", "nan")) is none
}

fn rounded(weight: Weight) -> Text { "{Chance { weight }.rounded_up()}" }

test rounded {
  0              => "0"
  9999           => "9.999e-15"
  10_001         => "1.001e-14"
  whole / 10     => "0.1"
  whole / 10 + 1 => "0.1001"
  whole / 3      => "0.3334"
  whole - 1      => "1"
}
