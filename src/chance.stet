// Probabilities in fixed point. The scale is decimal, so that a tolerance such as 0.1 is exact.

// The weight of a certainty.
pub const whole = 1_000_000_000_000_000_000

pub type Weight = Int where 0 <= it <= whole

// A probability of weight / whole.
pub data Chance { weight: Weight }

// An upper bound on a chance. If no points were merged on the way to it, more wouldn't change it.
pub data Bound { chance: Chance, is_merged: Bool }

pub spec fn chances_of(bounds: [Bound]) -> [Chance] { bounds.map(bound => bound.chance) }

// A Decimal whose units are weights.
type Fraction = Decimal(18)

// Returns the least chance of four significant digits that isn't below this one.
pub fn Chance.rounded_up(self) -> Chance {
  claim result.weight >= @weight

  // It adds at most a thousandth, so what's impossible stays impossible.
  claim 1000 * (result.weight - @weight) <= @weight

  var step = 1
  while @weight / step >= 10_000 { step *= 10 }
  Chance { weight: @weight.round_up(step) }
}

pub fn Bound.rounded_up(self) -> Bound { Bound { ..self, chance: @chance.rounded_up() } }

pub Chance is Shown {
  // Prints every digit, as in 0.0125 or, below a thousandth, 1.25e-7.
  fn text(self) -> Text {
    if @weight == 0 or @weight >= whole / 1000 {
      return Fraction.units(@weight).text().without_trailing_zeros()
    }

    digits = "{@weight}"
    mantissa = "{digits[..1]}.{digits[1..]}0".without_trailing_zeros()
    "{mantissa}e-{Fraction.places - @weight.ilog10()}"
  }
}

pub Chance is FromText {
  misfit = "must be from 0 to 1 with at most 18 decimal places, such as 0.001 or 1e-6"

  fn read(text: Str) -> Chance? {
    fraction = try Fraction.read(text)
    Chance { weight: try Weight.of(fraction.units) }
  }
}
