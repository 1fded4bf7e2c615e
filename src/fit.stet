// Finds stages that have a given mean and variance, exactly.
//
// No network of n stages has a variance below mean^2 / n (Aldous and Shepp), so that gives the
// fewest stages that will do. The usual ways to fit them take a square root, which would round.
// Here n - 1 stages of rate n / mean are followed, with some chance p, by a stage of p times that
// rate. Its share of the mean is mean / n whatever p is, and the variance comes to
// (mean / n)^2 * (n - 2 + 2 / p), which can be solved for p with fractions alone.

import big { Integer }

import ./chain { Chain, Entry, Move, erlang, leads_on }
import ./fraction { Fraction }
import ./problem { TooManyStages, check_size }

pub fn fit(mean: Fraction, variance: Fraction, limit: Int) -> Chain fails TooManyStages {
  require mean.is_positive(), variance.is_positive()

  claim if succeeds { result.size() <= limit }

  steadiness = mean.mul(mean).div(variance)

  // One stage can only have a spread that equals its mean, so a wider spread takes two.
  needed = if steadiness.compare(Fraction(1)) < 0 { Integer.from_int(2) } else { steadiness.ceil() }
  check_size(needed, limit)
  count = needed.to_int() else panic("the count is within the limit")

  rate = Fraction(count).div(mean)
  if count == 1 { return erlang(count, rate) }

  chance = Fraction(2).div(Fraction(count * count).div(steadiness).sub(Fraction(count - 2)))
  with_optional_last_stage(count, rate, chance)
}

fn with_optional_last_stage(count: Size, rate: Fraction, chance: Fraction) -> Chain {
  require count >= 2

  claim result.size() == count

  last_rate = rate.mul(chance)
  skip_rate = rate.sub(last_rate)

  var stages = copy erlang(count, rate).stages
  stages[count - 2] = [Move { to: count - 1, rate: last_rate }]
  if not skip_rate.is_zero() { stages[count - 2].push(Move { to: count, rate: skip_rate }) }
  stages[count - 1] = [Move { to: count, rate: last_rate }]
  Chain([Entry { stage: 0, chance: Fraction(1) }], stages)
}
