import waiting { BeyondFloats, Fraction, Invalid, erlang, exponential, parallel, race, sequence }

import ./helpers { agree, float, poisson_chance, power_of_ten }
import ./wait_model { Drawn }

type Tenths = Int where 1 <= it <= 400

test "one stage follows the exponential curve, far into both tails" {
  wait = exponential(Fraction(2))
  time = each(1e-200, 1e-9, 0.3, 1.0, 20.0, 300.0)
  expect agree(wait.chance_by(time), -(-2.0 * time).expm1(), 12)
  expect agree(wait.chance_after(time), (-2.0 * time).exp(), 12)
}

test "a row of stages is done when that many events have happened" {
  stages = each(2, 30, 400)
  time = F64(stages) * each(0.4, 0.97, 1.0, 1.1, 3.0)

  var fewer = 0.0, enough = 0.0
  for events in 0..3000 {
    chance = poisson_chance(events, time)
    if events < stages { fewer += chance } else { enough += chance }
  }

  wait = erlang(stages, Fraction(1))
  expect agree(wait.chance_by(time), enough, 10) and agree(wait.chance_after(time), fewer, 10)
}

test "a race is late if both are, and a parallel wait is on time if both are" (
  a: Drawn,
  b: Drawn,
  tenths: Tenths,
) {
  (left, right, time) = (a.wait(), b.wait(), F64(tenths) / 10.0)
  expect agree(
    race([left, right]).chance_after(time),
    left.chance_after(time) * right.chance_after(time),
    11,
  )
  expect agree(
    parallel([left, right]).chance_by(time),
    left.chance_by(time) * right.chance_by(time),
    11,
  )
}

test "the curve rises from 0 to 1, and the area above it is the exact mean" (drawn: Drawn) {
  wait = drawn.wait()
  mean = float(wait.mean())

  // This is the trapezoid rule over the logarithm of the time, which converges very fast.
  times = List.filled_by(180, i => mean * (F64(i) / 5.0 - 30.0).exp())
  chances = wait.chances_by(times)

  var area = 0.0
  for i, chance in chances {
    expect 0.0 <= chance <= 1.0 and (i == 0 or chance >= chances[i - 1] - 1e-15)
    area += (1.0 - chance) * times[i] / 5.0
  }

  expect agree(area, mean, 9)
}

test "deadlines may be past, endless, repeated and in any order" {
  wait = sequence([exponential(Fraction(1)), erlang(300, Fraction(3))])
  usual = wait.chance_by(100.0)
  deadlines = [1e308, 100.0, -1.0, 0.0, F64.infinity(), -F64.infinity(), 100.0]
  expect wait.chances_by(deadlines) == [1.0, usual, 0.0, 0.0, 1.0, 0.0, usual]
  expect wait.chances_by([]).is_empty()
  expect wait.chance_by(F64.nan()) fails Invalid.deadline_is_nan
}

test "a past deadline is surely missed and an endless one never is, however far apart rates are" {
  wait = sequence([exponential(power_of_ten(100)), exponential(power_of_ten(-100))])
  expect wait.chance_after(each(0.0, -1.0, -F64.infinity())) == 1.0
  expect wait.chance_after(F64.infinity()) == 0.0 and wait.chance_by(F64.infinity()) == 1.0
  expect wait.chance_after(F64.nan()) fails Invalid.deadline_is_nan
}

test "a rate that no float can hold is refused" {
  expect exponential(power_of_ten(each(-400, 400))).chance_by(1.0) fails BeyondFloats {}
}

test "a wait whose rate no float can hold is refused even at the edges of a question" {
  wait = exponential(power_of_ten(400))
  expect wait.chance_by(each(0.0, F64.infinity(), F64.nan())) fails BeyondFloats {}
  expect wait.percentile(each(0.0, 100.0)) fails BeyondFloats {}
}
