// Small helpers that any test may use.
import waiting { Branch, Fraction, Wait }

pub fn step(mean: Int, spread: Int) -> Wait { waiting.step(Fraction(mean), Fraction(spread)) }

// Any number of stages of rate 1, one after another.
pub fn row(stages: Int) -> Wait { waiting.erlang(stages, Fraction(1), stage_limit: stages) }

pub fn branch(to: Str, thirds: Int) -> Branch { Branch { to, chance: Fraction(thirds, 3) } }

pub fn float(number: Fraction) -> F64 { number.to_float() else panic("it fits in a float") }

// Whether two numbers agree to this many digits, however small they are.
pub fn agree(found: F64, expected: F64, digits: Int) -> Bool {
  found.is_near(expected, expected.abs() * (10.0).powi(-digits))
}

pub fn power_of_ten(exponent: Int) -> Fraction {
  power = Fraction.from_big(Fraction(10).numerator.pow(exponent.abs()), Fraction(1).numerator)
  if exponent < 0 { Fraction(1).div(power) } else { power }
}

// The chance of exactly this many events, when `mean` are expected. It's the textbook's formula,
// and shares nothing with src/poisson.stet.
pub fn poisson_chance(events: Int, mean: F64) -> F64 {
  (F64(events) * mean.ln() - mean - F64(events + 1).ln_gamma()).exp()
}
