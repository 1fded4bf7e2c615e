import waiting { Fraction, Invalid, erlang, step, step_with_variance }

type Part = Int where 1 <= it <= 30

test "a step has exactly the mean and the variance that it was given" (
  a: Part,
  b: Part,
  c: Part,
  d: Part,
) {
  wait = step_with_variance(Fraction(a, b), Fraction(c, d), stage_limit: 30 * 30 * 30)
  expect wait.mean() == Fraction(a, b)
  expect wait.variance() == Fraction(c, d)
}

test "a step has its spread, with the fewest stages that can" {
  mean = each(1..=12)
  spread = each(1..=12)
  wait = step(Fraction(mean), Fraction(spread))
  expect wait.mean() == Fraction(mean) and wait.variance() == Fraction(spread * spread)
  expect wait.stage_count()
    == if spread > mean { 2 } else { (mean * mean).ceil_div(spread * spread) }
}

test "a spread that equal stages can have gives those stages" {
  expect step(Fraction(6), Fraction(2)).moments(5) == erlang(9, Fraction(3, 2)).moments(5)
}

test "a step whose spread is far above its mean has a rare and slow second stage" {
  wait = step(Fraction(10), Fraction(30))
  expect wait.stage_count() == 2
  expect wait.moments(3) == [Fraction(10), Fraction(1_000), Fraction(258_000)]
  expect wait.percentile(50.0).to_fixed(6) == "3.761216"
  expect wait.percentile(95.0).to_fixed(5) == "25.52935"
  expect wait.percentile(99.0).to_fixed(4) == "159.4761"
}

test "a step that equal stages can't make has a last stage that's sometimes skipped" {
  wait = step(Fraction(9), Fraction(6))
  expect wait.stage_count() == 3
  expect wait.moments(3) == [Fraction(9), Fraction(117), Fraction(3_969, 2)]
}

test "a huge spread still takes two stages" {
  wait = step(Fraction(1, Int.max_value()), Fraction(Int.max_value()))
  expect wait.stage_count() == 2 and wait.mean() == Fraction(1, Int.max_value())
}

test "a mean and a spread have to be above 0" {
  bad = Fraction(each(0, -1))
  expect step(bad, Fraction(1)) fails Invalid.not_positive("the mean", bad)
  expect step(Fraction(1), bad) fails Invalid.not_positive("the spread", bad)
  expect step(bad, bad) fails Invalid.not_positive("the spread", bad)
  expect step_with_variance(Fraction(1), bad) fails Invalid.not_positive("the variance", bad)
}
