type Small = Int where 1 <= it <= 12

test "the moments of one stage are k! / rate^k" {
  wait = exponential(Fraction(2, 3))
  expect wait.moments(3) == [Fraction(3, 2), Fraction(9, 2), Fraction(81, 4)]
  expect wait.moments(0).is_empty()
}

test "stages in a row add their means and variances" (stages: Small, top: Small, bottom: Small) {
  wait = erlang(stages, Fraction(top, bottom))
  expect wait.stage_count() == stages
  expect wait.mean() == Fraction(stages * bottom, top)
  expect wait.variance() == Fraction(stages * bottom * bottom, top * top)
}

test "a rate and a number of stages have to be above 0" {
  bad = each(0, -1)
  value = Fraction(bad)
  expect exponential(value) fails Invalid.not_positive("the rate", value)
  expect erlang(2, value) fails Invalid.not_positive("the rate", value)
  expect erlang(bad, Fraction(1)) fails Invalid.not_positive("the number of stages", value)
}

test "the stage limit can be reached and raised, but not passed" {
  expect erlang(10_000, Fraction(1)).stage_count() == 10_000
  expect erlang(10_001, Fraction(1)) fails TooManyStages { limit: 10_000, .. }
  expect erlang(10_001, Fraction(1), stage_limit: 10_001).stage_count() == 10_001
  expect erlang(Int.max_value(), Fraction(1)) fails TooManyStages { .. }
}
