// Finds stages that have a given mean and variance, exactly.
//
// No network of n stages has a variance below mean^2 / n (Aldous and Shepp), so that gives the
// fewest stages that will do. The usual ways to fit them take a square root, which would round.
// Here n - 1 stages of rate n / mean are followed, with some chance p, by a stage of p times that
// rate. Its share of the mean is mean / n whatever p is, and the variance comes to
// (mean / n)^2 * (n - 2 + 2 / p), which can be solved for p with fractions alone.

import big { Integer }

import ./chain { Chain, Move, erlang, surely }
import ./fraction { Fraction }
import ./problem { TooManyStages, check_size }
import ./ratio { Ratio, equal_ratios, identities, school_rules }

// The stages that a step takes: mean^2 / variance, rounded up, or 2 if that's below 1.
pub spec fn fewest_stages(mean: Ratio, variance: Ratio) -> Int {
  top = mean.top * mean.top * variance.bottom
  bottom = mean.bottom * mean.bottom * variance.top
  if 0 < bottom <= top { (top + bottom - 1) / bottom } else { 2 }
}

pub fn fit(mean: Fraction, variance: Fraction, limit: Int) -> Chain fails TooManyStages {
  require mean.is_positive(), variance.is_positive()

  claim succeeds == (fewest_stages(mean.value(), variance.value()) <= limit)
  claim if succeeds {
    result.size() == fewest_stages(mean.value(), variance.value())
  }

  claim if fails { erlang never called }

  steadiness = mean.mul(mean).div(variance)

  // One stage can only have a spread that equals its mean, so a wider spread takes two.
  needed = if steadiness.compare(Fraction(1)) < 0 { Integer.from_int(2) } else { steadiness.ceil() }
  proof count_is_fewest(needed.value(), steadiness, mean.value(), variance.value())
  check_size(needed, limit)
  count = needed.to_int() else panic("the count is within the limit")

  rate = Fraction(count).div(mean)
  if count == 1 { return erlang(count, rate) }

  chance = Fraction(2).div(Fraction(count * count).div(steadiness).sub(Fraction(count - 2)))
  with_optional_last_stage(count, rate, chance)
}

fn with_optional_last_stage(count: Size, rate: Fraction, chance: Fraction) -> Chain {
  require count >= 2

  claim result.size() == count

  last_rate = rate.mul(chance)
  skip_rate = rate.sub(last_rate)

  var stages = copy erlang(count, rate).stages
  stages[count - 2] = [Move { to: count - 1, rate: last_rate }]
  if not skip_rate.is_zero() { stages[count - 2].push(Move { to: count, rate: skip_rate }) }
  stages[count - 1] = [Move { to: count, rate: last_rate }]
  Chain(surely(0), stages)
}

proof fn count_is_fewest(count: Int, steadiness: Fraction, mean: Ratio, variance: Ratio) {
  spec (top, bottom) = (steadiness.numerator.value(), steadiness.denominator.value())

  require variance.top > 0
  require steadiness.value().times(variance) == mean.times(mean)
  require if top < bottom { count == 2 } else { (count - 1) * bottom < top <= count * bottom }

  claim count == fewest_stages(mean, variance)

  (a, b) = (mean.top * mean.top, mean.bottom * mean.bottom)
  identities(variance)
  school_rules(top, bottom, variance.top, variance.bottom)
  unfold mean.times(mean)
  equal_ratios(top * variance.top, bottom * variance.bottom, a, b)
  (c, d) = (a * variance.bottom, b * variance.top)
  prove top * d == c * bottom and d > 0
  compare_alike(top, bottom, c, d, 1)
  compare_alike(top, bottom, c, d, count - 1)
  compare_alike(top, bottom, c, d, count)
}

// Equal fractions are on the same side of a whole number.
proof fn compare_alike(a: Int, b: Int, c: Int, d: Int, n: Int) {
  require b > 0, d > 0, a * d == c * b

  claim (a - n * b).sign() == (c - n * d).sign()

  prove (a - n * b) * d == (c - n * d) * b
}
