import waiting { BeyondFloats, Fraction, Invalid, erlang, exponential }

import ./helpers { agree, power_of_ten }
import ./wait_model { Drawn }

type Tenths = Int where 1 <= it <= 999

test "one stage's percentiles are logarithms, far into both tails" {
  wait = exponential(Fraction(1, 4))
  low = each(1e-150, 1e-9, 10.0, 50.0)
  expect agree(wait.percentile(low), -4.0 * (-low / 100.0).log1p(), 12)

  high = each(50.1, 99.0, (100.0).nextafter(0.0))
  expect agree(wait.percentile(high), -4.0 * ((100.0 - high) / 100.0).ln(), 12)
}

test "five stages have the percentiles in a chi-squared table, for ten degrees of freedom" {
  found = erlang(5, Fraction(1, 2)).percentiles([95.0, 5.0, 50.0, 99.9])
  expect found.map(time => time.to_fixed(3)) == ["18.307", "3.940", "9.342", "29.588"]
}

test "the chance of finishing by a percentile is that percent" (drawn: Drawn, tenths: Tenths) {
  wait = drawn.wait()
  percent = F64(tenths) / 10.0
  expect agree(wait.chance_by(wait.percentile(percent)), percent / 100.0, 12)
}

test "a percentile is at least 0 and below 100" {
  wait = exponential(Fraction(1))
  expect wait.percentile(0.0) == 0.0
  expect wait.percentile(each(-1.0, 100.0, F64.infinity(), F64.nan())) fails Invalid.not_a_percent(
    _
  )
}

test "a percentile that floats can't find is refused" {
  expect exponential(Fraction(1)).percentile(1e-305) fails BeyondFloats {}
  expect exponential(Fraction(1)).percentile(0.9e-200) fails BeyondFloats {}
  expect agree(exponential(Fraction(1)).percentile(1e-200), 1e-202, 12)
  expect erlang(100, power_of_ten(-307)).percentile(50.0) fails BeyondFloats {}
}
