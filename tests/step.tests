import waiting { Fraction, Invalid, TooManyStages, erlang, step, step_with_variance }

type Part = Int where 1 <= it <= 30

test "a step has exactly the mean and the variance that it was given" (
  a: Part,
  b: Part,
  c: Part,
  d: Part,
) {
  wait = step_with_variance(Fraction(a, b), Fraction(c, d), stage_limit: 30 * 30 * 30)
  expect wait.mean() == Fraction(a, b)
  expect wait.variance() == Fraction(c, d)
}

test "a step has its spread, with the fewest stages that can" {
  mean = each(1..=12)
  spread = each(1..=12)
  wait = step(Fraction(mean), Fraction(spread))
  expect wait.mean() == Fraction(mean) and wait.variance() == Fraction(spread * spread)
  expect wait.stage_count()
    == if spread > mean { 2 } else { (mean * mean).ceil_div(spread * spread) }
}

test "a spread that equal stages can have gives those stages" {
  expect step(Fraction(6), Fraction(2)).moments(5) == erlang(9, Fraction(3, 2)).moments(5)
}

test "a huge spread still takes two stages" {
  wait = step(Fraction(1, Int.max_value()), Fraction(Int.max_value()))
  expect wait.stage_count() == 2 and wait.mean() == Fraction(1, Int.max_value())
}

test "a spread that's too narrow for the stage limit is refused" {
  expect step(Fraction(100), Fraction(1)).stage_count() == 10_000
  expect step(Fraction(1), Fraction(2), stage_limit: 1) fails TooManyStages { .. }
  expect step(Fraction(1), Fraction(2), stage_limit: 2).stage_count() == 2
  expect step(Fraction(1), Fraction(1), stage_limit: 1).stage_count() == 1

  message = "{step(Fraction(1), Fraction(1, 1_000_000_000_000)).stage_count()}" catch e { "{e}" }
  expect message == "1000000000000000000000000 stages are needed, and stage_limit is 10000"
}

test "a mean and a spread have to be above 0" {
  bad = Fraction(each(0, -1))
  expect step(bad, Fraction(1)) fails Invalid.not_positive("the mean", bad)
  expect step(Fraction(1), bad) fails Invalid.not_positive("the spread", bad)
  expect step_with_variance(Fraction(1), bad) fails Invalid.not_positive("the variance", bad)
}
