// Why a step has its mean and variance. Throughout, the stages' rate is a / b, and the chance of
// taking the last stage is c / d.

part of fit

// Whether the chain is a row of stages whose last is taken with this chance, and is that much
// slower.
spec fn is_row(chain: Chain, rate: Ratio, chance: Ratio) -> Bool {
  (n, a, b, c, d) = (chain.size(), rate.top, rate.bottom, chance.top, chance.bottom)
  a > 0
    and c > 0
    and (n >= 2 or c == d)
    and ways_in(chain.start) == [Way { to: 0, weight: whole(1) }]
    and every stage, moves in chain.stages {
      (onward, skip) = rates_in_row(n - stage, a, c, d)
      ways_out(moves) == fork(stage + 1, onward, n, skip, b * d)
    }
}

// The rates of going on and of skipping to the finish, over b * d, when `left` stages are left.
spec fn rates_in_row(left: Int, a: Int, c: Int, d: Int) -> (Int, Int) {
  if left == 1 { (a * c, 0) } else if left == 2 { (a * c, a * (d - c)) } else { (a * d, 0) }
}

spec fn fork(next: Int, onward: Int, finish: Int, skip: Int, bottom: Int) -> [Way] {
  require bottom > 0

  first = [Way { to: next, weight: ratio(onward, bottom) }]
  if skip == 0 { first } else { first + [Way { to: finish, weight: ratio(skip, bottom) }] }
}

// The mean time from a stage, over a * c.
spec fn time_left(left: Int, b: Int, c: Int, d: Int) -> Int {
  if left == 1 { b * d } else { left * b * c }
}

// The mean of its square, over (a * c)^2.
spec fn square_left(left: Int, b: Int, c: Int, d: Int) -> Int {
  if left == 0 { return 0 }
  if left == 1 { 2 * b * b * d * d } else { b * b * c * (left * (left + 1) * c + 2 * d - 2 * c) }
}

proof fn row_fits(
  chain: Chain,
  rate: Ratio,
  chance: Ratio,
  steadiness: Ratio,
  mean: Ratio,
  variance: Ratio,
) {
  require is_row(chain, rate, chance), has_steadiness(chain.size(), chance, steadiness)
  require rate.times(mean) == whole(chain.size()), steadiness.times(variance) == mean.times(mean)

  claim has_mean(chain, mean) and has_variance(chain, variance)

  (n, a, b, c, d) = (chain.size(), rate.top, rate.bottom, chance.top, chance.bottom)
  width = (n - 2) * c + 2 * d
  row_moments(chain, rate, chance)
  identities(rate)
  divides_out(mean, a, b, n, 1)
  school_rules(n * b, a, n * b, a)
  divides_out(variance, n * n * c, width, n * b * (n * b), a * a)
  equal_ratios(n * b * (n * b) * width, a * a * (n * n * c), b * b * width, a * a * c)
}

proof fn row_moments(chain: Chain, rate: Ratio, chance: Ratio) {
  spec (n, a, b, c, d) = (chain.size(), rate.top, rate.bottom, chance.top, chance.bottom)

  require is_row(chain, rate, chance)

  claim has_mean(chain, ratio(n * b, a))
  claim has_variance(chain, ratio(b * b * ((n - 2) * c + 2 * d), a * a * c))

  unit = a * c
  times = range_list(0, n).map(stage => ratio(time_left(n - stage, b, c, d), unit))
  squares = range_list(0, n).map(stage => ratio(square_left(n - stage, b, c, d), unit * unit))
  equal_ratios(0, unit, 0, 1)
  prove every stage in 0..n + 1 {
    at(times, stage) == ratio(time_left(n - stage, b, c, d), unit)
      and at(squares, stage) == ratio(square_left(n - stage, b, c, d), unit * unit)
  }

  prove every stage, moves in chain.stages {
    balances(ways_out(moves), times[stage], whole(1), times)
      and balances(ways_out(moves), squares[stage], whole(2).times(at(times, stage)), squares)
  } by {
    stage_balances(stage, n, a, b, c, d, times, squares)
  }

  prove are_times(chain, times) and are_squares(chain, times, squares)
  weighted_of_one(Way { to: 0, weight: whole(1) }, times)
  weighted_of_one(Way { to: 0, weight: whole(1) }, squares)
  identities(times[0])
  identities(squares[0])
  first_stage_moments(n, a, b, c, d)
  prove from_start(chain, times) == ratio(n * b, a)
  prove variance_from(chain, times, squares) == ratio(b * b * ((n - 2) * c + 2 * d), a * a * c)
}

proof fn first_stage_moments(n: Int, a: Int, b: Int, c: Int, d: Int) {
  require n >= 1, a > 0, c > 0, n >= 2 or c == d

  claim ratio(time_left(n, b, c, d), a * c) == ratio(n * b, a)
  claim ratio(square_left(n, b, c, d), a * c * (a * c))
      .minus(ratio(n * b, a).times(ratio(n * b, a)))
    == ratio(b * b * ((n - 2) * c + 2 * d), a * a * c)

  (square, bottom) = (square_left(n, b, c, d), a * c * (a * c))
  equal_ratios(time_left(n, b, c, d), a * c, n * b, a)
  school_rules(n * b, a, n * b, a)
  school_rules(square, bottom, n * b * (n * b), a * a)
  equal_ratios(
    square * (a * a) - n * b * (n * b) * bottom,
    bottom * (a * a),
    b * b * ((n - 2) * c + 2 * d),
    a * a * c,
  )
}

proof fn stage_balances(
  stage: Int,
  n: Int,
  a: Int,
  b: Int,
  c: Int,
  d: Int,
  times: [Ratio],
  squares: [Ratio],
) {
  spec (left, unit) = (n - stage, a * c)
  spec (onward, skip) = (rates_in_row(left, a, c, d).0, rates_in_row(left, a, c, d).1)
  spec (time, next_time) = (time_left(left, b, c, d), time_left(left - 1, b, c, d))
  spec (square, next_square) = (square_left(left, b, c, d), square_left(left - 1, b, c, d))

  require left >= 1, a > 0, b > 0, c > 0, d > 0, times.size == n, squares.size == n
  require at(times, stage + 1) == ratio(next_time, unit)
  require at(squares, stage + 1) == ratio(next_square, unit * unit)

  claim balances(fork(stage + 1, onward, n, skip, b * d), ratio(time, unit), whole(1), times)
  claim balances(
    fork(stage + 1, onward, n, skip, b * d),
    ratio(square, unit * unit),
    whole(2).times(ratio(time, unit)),
    squares,
  )

  prove (onward + skip) * square == 2 * time * unit * (b * d) + onward * next_square by {
    squares_balance(left, a, b, c, d)
  }

  fork_balances(stage + 1, onward, skip, b * d, time, unit, next_time, unit, times)
  fork_balances(
    stage + 1,
    onward,
    skip,
    b * d,
    square,
    2 * time * unit,
    next_square,
    unit * unit,
    squares,
  )
  equal_ratios(unit, unit, 1, 1)
  school_rules(2, 1, time, unit)
  equal_ratios(2 * time * unit, unit * unit, 2 * time, unit)
}

proof fn squares_balance(left: Int, a: Int, b: Int, c: Int, d: Int) {
  spec (onward, skip) = (rates_in_row(left, a, c, d).0, rates_in_row(left, a, c, d).1)

  require left >= 1

  claim (onward + skip) * square_left(left, b, c, d)
    == 2 * time_left(left, b, c, d) * (a * c) * (b * d) + onward * square_left(left - 1, b, c, d)

  // The last two stages are special, and each earlier one adds to the square by the same rule.
  if left >= 3 {
    prove square_left(left, b, c, d) == square_left(left - 1, b, c, d) + 2 * left * b * b * c * c
  }
}

// A stage's equation in whole numbers, where its rates are over `bottom` and the rest is over
// `unit`.
proof fn fork_balances(
  next: Int,
  onward: Int,
  skip: Int,
  bottom: Int,
  here: Int,
  gain: Int,
  there: Int,
  unit: Int,
  values: [Ratio],
) {
  spec moves = fork(next, onward, values.size, skip, bottom)

  require bottom > 0, unit > 0, at(values, next) == ratio(there, unit)
  require (onward + skip) * here == gain * bottom + onward * there

  claim balances(moves, ratio(here, unit), ratio(gain, unit), values)

  first = Way { to: next, weight: ratio(onward, bottom) }
  total_of_one(first)
  weighted_of_one(first, values)
  school_rules(onward, bottom, skip, bottom)
  equal_ratios(onward * bottom + skip * bottom, bottom * bottom, onward + skip, bottom)
  prove moves[..1] == [first]

  school_rules(onward, bottom, there, unit)
  identities(ratio(skip, bottom))
  identities(ratio(onward * there, bottom * unit))
  prove weighted(moves, values) == ratio(onward * there, bottom * unit)

  school_rules(onward + skip, bottom, here, unit)
  school_rules(gain, unit, onward * there, bottom * unit)
  equal_ratios(
    (onward + skip) * here,
    bottom * unit,
    gain * (bottom * unit) + onward * there * unit,
    unit * (bottom * unit),
  )
}

// The rates that the code works out, over b * d.
proof fn rates_of_row(rate: Ratio, chance: Ratio) {
  spec (a, b, c, d) = (rate.top, rate.bottom, chance.top, chance.bottom)

  claim rate == ratio(a * d, b * d) and rate.times(chance) == ratio(a * c, b * d)
  claim rate.minus(rate.times(chance)) == ratio(a * (d - c), b * d)

  identities(rate)
  equal_ratios(a, b, a * d, b * d)
  school_rules(a, b, a * c, b * d)
  equal_ratios(a * (b * d) - a * c * b, b * (b * d), a * (d - c), b * d)
}

// Whether a row of n stages with this chance has that mean^2 / variance.
spec fn has_steadiness(n: Int, chance: Ratio, steadiness: Ratio) -> Bool {
  width = (n - 2) * chance.top + 2 * chance.bottom
  width > 0 and steadiness == ratio(n * n * chance.top, width)
}

proof fn chance_gives_steadiness(n: Int, chance: Ratio, share: Ratio, steadiness: Ratio) {
  require n >= 2, chance.top > 0
  require share.times(steadiness) == whole(n * n)
  require chance.times(share.minus(whole(n - 2))) == whole(2)

  claim has_steadiness(n, chance, steadiness)

  (c, d) = (chance.top, chance.bottom)
  divides_out(share.minus(whole(n - 2)), c, d, 2, 1)
  undoes(share, whole(n - 2))
  school_rules(2 * d, c, n - 2, 1)
  divides_out(steadiness, (n - 2) * c + 2 * d, c, n * n, 1)
}

proof fn count_is_fewest(count: Int, steadiness: Fraction, mean: Ratio, variance: Ratio) {
  spec (top, bottom) = (steadiness.numerator.value(), steadiness.denominator.value())

  require variance.top > 0
  require steadiness.value().times(variance) == mean.times(mean)
  require if top < bottom { count == 2 } else { (count - 1) * bottom < top <= count * bottom }

  claim count == fewest_stages(mean, variance)

  (a, b) = (mean.top * mean.top, mean.bottom * mean.bottom)
  identities(variance)
  school_rules(top, bottom, variance.top, variance.bottom)
  equal_ratios(top * variance.top, bottom * variance.bottom, a, b)
  (c, d) = (a * variance.bottom, b * variance.top)
  compare_alike(top, bottom, c, d, count - 1)
  compare_alike(top, bottom, c, d, count)
}

// Equal fractions are on the same side of a whole number.
proof fn compare_alike(a: Int, b: Int, c: Int, d: Int, n: Int) {
  require b > 0, d > 0, a * d == c * b

  claim (a - n * b).sign() == (c - n * d).sign()
}
