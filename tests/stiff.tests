// Waits whose stages have very different rates.
import waiting { BeyondFloats, Fraction, erlang, exponential, parallel, race, retry, sequence }

import ./helpers { agree, float, power_of_ten }
import ./wait_model { Drawn }

test "a fast stage and a slow one follow their formula" {
  exponent = each(3, 6, 12, 40)
  wait = sequence([exponential(power_of_ten(exponent)), exponential(Fraction(1))])
  fast = float(power_of_ten(exponent))
  time = each(0.7, 5.0, 200.0)
  expect agree(wait.chance_after(time), (-time).exp() * fast / (fast - 1.0), 11)
}

test "a loop that's almost never left ends like one slow stage" {
  wait = retry(erlang(3, Fraction(3)), Fraction(1).sub(power_of_ten(-30)))
  expect agree(wait.percentile(50.0), 1e30 * (2.0).ln(), 11)
  expect agree(wait.chance_by(1e20), 1e-10, 9)
}

test "one stage that's almost always repeated is just one slow stage" {
  wait = retry(exponential(Fraction(1)), Fraction(1).sub(power_of_ten(-100)))
  expect agree(wait.percentile(50.0), 1e100 * (2.0).ln(), 12)
}

test "a very fast part beside a wait changes none of its chances" (drawn: Drawn) {
  wait = drawn.wait()
  time = float(wait.mean())
  both = parallel([wait, erlang(2, power_of_ten(15))])
  expect agree(both.chance_by(time), wait.chance_by(time), 11)
  expect agree(both.percentile(99.0), wait.percentile(99.0), 11)
}

test "the most distant deadline is surely met" {
  wait = sequence([exponential(power_of_ten(12)), exponential(Fraction(1))])
  expect wait.chances_by([1e6, F64.max_value()]) == [1.0, 1.0]
}

test "rates too far apart for floats are refused" {
  wait = sequence([exponential(power_of_ten(each(100, 300))), exponential(power_of_ten(-100))])
  expect wait.chance_by(1e100) fails BeyondFloats {}
  expect wait.percentile(50.0) fails BeyondFloats {}
}

test "a way out that's 305 powers of ten slower than the fastest stage still counts" {
  slow = parallel([exponential(power_of_ten(5)), exponential(power_of_ten(-300))])
  expect agree(slow.chance_by(1e74), 1e-226, 11)

  // This one's chance is only 5e-241.
  slower = erlang(2, power_of_ten(-194))
  expect agree(race([slower, slow]).chance_by(1e74), 1e-226, 11)
}
