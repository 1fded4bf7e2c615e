// Finds stages that have a given mean and variance, exactly.
//
// No network of n stages has a variance below mean^2 / n (Aldous and Shepp), so that gives the
// fewest stages that will do. The usual ways to fit them take a square root, which would round.
// Here n - 1 stages of rate n / mean are followed, with some chance p, by a stage of p times that
// rate. Its share of the mean is mean / n whatever p is, and the variance comes to
// (mean / n)^2 * (n - 2 + 2 / p), which can be solved for p with fractions alone.

part proofs/step

import big { Integer }

import ./chain { Chain, Move, erlang, surely, ways_in, ways_out }
import ./equations {
  are_squares, are_times, balances, from_start, has_mean, has_variance, variance_from,
}
import ./fraction { Fraction }
import ./problem { TooManyStages, check_size }
import ./ratio { Ratio, divides_out, equal_ratios, identities, ratio, school_rules, undoes, whole }
import ./ways { Way, at, total_of_one, total_weight, weighted, weighted_of_one }

// The stages that a step takes: mean^2 / variance, rounded up, or 2 if that's below 1.
pub spec fn fewest_stages(mean: Ratio, variance: Ratio) -> Int {
  top = mean.top * mean.top * variance.bottom
  bottom = mean.bottom * mean.bottom * variance.top
  if 0 < bottom <= top { (top + bottom - 1) / bottom } else { 2 }
}

pub fn fit(mean: Fraction, variance: Fraction, limit: Int) -> Chain fails TooManyStages {
  require mean.is_positive(), variance.is_positive()

  claim succeeds == (fewest_stages(mean.value(), variance.value()) <= limit)
  claim if succeeds {
    result.size() == fewest_stages(mean.value(), variance.value())
  }

  claim if succeeds {
    has_mean(result, mean.value()) and has_variance(result, variance.value())
  }

  claim if fails { erlang never called }

  steadiness = mean.mul(mean).div(variance)

  // One stage can only have a spread that equals its mean, so a wider spread takes two.
  needed = if steadiness.compare(Fraction(1)) < 0 { Integer.from_int(2) } else { steadiness.ceil() }
  proof count_is_fewest(needed.value(), steadiness, mean.value(), variance.value())
  check_size(needed, limit)
  count = needed.to_int() else panic("the count is within the limit")

  rate = Fraction(count).div(mean)
  chance = if count == 1 { Fraction(1) } else { chance_of_last_stage(count, steadiness) }
  chain = with_optional_last_stage(count, rate, chance)
  proof if count == 1 { steadiness.has_value(1, 1) }
  proof if count == 1 { equal_ratios(chance.value().top, chance.value().top, 1, 1) }
  proof row_fits(
    chain,
    rate.value(),
    chance.value(),
    steadiness.value(),
    mean.value(),
    variance.value(),
  )
  chain
}

fn chance_of_last_stage(count: Size, steadiness: Fraction) -> Fraction {
  require count >= 2

  claim if result.is_positive() { has_steadiness(count, result.value(), steadiness.value()) }

  share = Fraction(count * count).div(steadiness)
  chance = Fraction(2).div(share.sub(Fraction(count - 2)))
  proof if chance.is_positive() {
    chance_gives_steadiness(count, chance.value(), share.value(), steadiness.value())
  }

  chance
}

// Returns a row of stages whose last is only taken with this chance, and is that much slower. In a
// row of one, the chance has to be 1.
fn with_optional_last_stage(count: Size, rate: Fraction, chance: Fraction) -> Chain {
  require count >= 1, rate.is_positive(), chance.is_positive()
  proved require count >= 2 or chance.value() == whole(1)

  claim result.size() == count and is_row(result, rate.value(), chance.value())

  proof rates_of_row(rate.value(), chance.value())
  if count == 1 { return erlang(count, rate) }

  last_rate = rate.mul(chance)
  skip_rate = rate.sub(last_rate)

  var stages = copy erlang(count, rate).stages
  stages[count - 2] = [Move { to: count - 1, rate: last_rate }]
  if not skip_rate.is_zero() { stages[count - 2].push(Move { to: count, rate: skip_rate }) }
  stages[count - 1] = [Move { to: count, rate: last_rate }]
  Chain(surely(0), stages)
}
