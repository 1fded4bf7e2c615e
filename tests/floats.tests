import waiting {
  BeyondFloats, Fraction, exponential, float_win_chances, parallel, retry, retry_up_to, step,
  win_chances,
}

import ./helpers { agree, float, power_of_ten }
import ./wait_model { Drawn }

test "the float answers agree with the exact ones" (a: Drawn, b: Drawn) {
  both = [a.wait(), b.wait()]
  wait = retry(parallel(both), Fraction(1, 3))
  expect agree(wait.float_mean(), float(wait.mean()), 13)
  expect agree(wait.float_variance(), float(wait.variance()), 13)
  expect agree(wait.float_moments(3)[2], float(wait.moments(3)[2]), 13)

  exact = win_chances(both)
  for i, chance in float_win_chances(both) { expect agree(chance, float(exact[i]), 13) }
}

test "a loop that's almost never left loses no digits" {
  wait = retry(step(Fraction(1), Fraction(1, 3)), Fraction(1).sub(power_of_ten(-40)))
  expect agree(wait.float_mean(), 1e40, 13)
}

test "the variance of the narrowest step keeps most of its digits" {
  expect agree(step(Fraction(1), Fraction(1, 100)).float_variance(), 1e-4, 8)
}

test "a chance too small for a float still counts, if it leads to a long enough wait" {
  quick = exponential(Fraction(1))
  wait = retry_up_to(2, quick, power_of_ten(-400), pause: exponential(power_of_ten(-402)))
  expect agree(wait.float_mean(), 101.0, 13)
}

test "an answer that no float can hold is refused" {
  expect exponential(power_of_ten(each(-400, 400))).float_mean() fails BeyondFloats {}
  expect exponential(power_of_ten(each(-200, 200))).float_variance() fails BeyondFloats {}
}

test "a variance that fits is given, even if the mean of the square doesn't" {
  expect agree(waiting.erlang(100, power_of_ten(-153)).float_variance(), 1e308, 11)
}

test "an answer that's so small that a float would lose some of its digits is refused" {
  expect exponential(power_of_ten(310)).float_mean() fails BeyondFloats {}

  // Here the mean of the square still fits, and the variance is half of it.
  wait = exponential(power_of_ten(153).mul(Fraction(8)))
  expect wait.float_moments(2) succeeds
  expect wait.float_variance() fails BeyondFloats {}
}
