// A task's deadlines at the extremes: past, endless, tiny chances and very different rates.
import waiting {
  BeyondFloats, Fraction, Invalid, Outcome, erlang, exponential, in_order, race, repeat,
  repeat_up_to, retry, task, with_timeout,
}

import ./helpers { agree, float, poisson_chance, power_of_ten }

test "a past deadline has no chance and an endless one has the overall chance, at any rate" {
  made = task(exponential(power_of_ten(each(-400, 0, 400))), Fraction(1, 4))
  deadlines = [0.0, -1.0, -F64.infinity(), F64.infinity()]
  expect made.chances_by(:success, deadlines) == [0.0, 0.0, 0.0, made.float_chance(:success)]
  expect made.chances_by(:failure, deadlines) == [0.0, 0.0, 0.0, made.float_chance(:failure)]
  expect agree(made.chance_by(:failure, F64.infinity()), 0.25, 15)
  expect made.chances_by(:success, []).is_empty()
  expect made.chance_by(each(Outcome.all), F64.nan()) fails Invalid.deadline_is_nan
}

test "a task whose rate no float can hold is only beyond floats between the edges" {
  made = task(exponential(power_of_ten(400)), Fraction(1, 4))
  expect made.chance_by(:success, 0.0) == 0.0
  expect agree(made.chance_by(:success, F64.infinity()), 0.75, 15)
  expect made.chance_by(:success, F64.nan()) fails Invalid.deadline_is_nan
  expect made.chance_by(:success, 1.0) fails BeyondFloats {}
}

test "a tiny chance of either outcome keeps its digits, by an early deadline or a late one" {
  tiny = power_of_ten(each(-17, -100, -260))
  time = each(1e-12, 1.0, 50.0, 1e9, F64.max_value())
  expected = float(tiny) * -(-time).expm1()
  wait = exponential(Fraction(1))
  expect agree(task(wait, tiny).chance_by(:failure, time), expected, 12)
  expect agree(task(wait, Fraction(1).sub(tiny)).chance_by(:success, time), expected, 12)
}

test "a failure that takes 14 stages has its digits long before it's likely" {
  made = repeat_up_to(7, task(erlang(2, Fraction(1)), Fraction(1, 3)))
  var enough = 0.0
  for events in 14..40 { enough += poisson_chance(events, 0.4) }

  expect agree(made.chance_by(:failure, 0.4), enough / 2187.0, 12)
}

test "a fast check before a slow task with a timer follows its formula" {
  fast = power_of_ten(each(15, 40))
  slow = power_of_ten(each(0, -30))
  time = each(0.01, 0.7, 30.0, 1e6)

  // The check is over at once. Then the work ends at rate 1, and the timer at rate `slow`.
  work = with_timeout(task(exponential(Fraction(1)), Fraction(0)), exponential(slow))
  made = in_order([task(erlang(2, fast), Fraction(0)), work])
  rate = 1.0 + float(slow)
  ended = -(-rate * time).expm1()
  expect agree(made.chance_by(:success, time), ended / rate, 11)
  expect agree(made.chance_by(:failure, time), ended * float(slow) / rate, 11)
}

test "a loop that's almost never left races a timer like one slow stage" {
  rare = repeat(task(erlang(3, Fraction(3)), Fraction(1).sub(power_of_ten(-30))))
  made = with_timeout(rare, exponential(power_of_ten(-30).mul(Fraction(3))))
  time = each(1e20, 1e30, 1e40, 1e300)
  ended = -(-4e-30 * time).expm1()
  expect agree(made.chance_by(:success, time), 0.25 * ended, 11)
  expect agree(made.chance_by(:failure, time), 0.75 * ended, 11)
}

test "rates too far apart for floats are refused" {
  parts = [100, -100].map(power => task(exponential(power_of_ten(power)), Fraction(1, 2)))
  expect in_order(parts).chance_by(each(Outcome.all), 1e100) fails BeyondFloats {}
}

// Solving these 4,096 stages would take over a minute, and a wait's deadline doesn't need that.
test "a deadline of a task with many loops is as quick as a wait's" {
  looping = retry(erlang(2, Fraction(1)), Fraction(1, 5))
  wait = race(List.filled(12, looping))
  expect agree(task(wait, Fraction(1, 4)).chance_by(:failure, 0.5), wait.chance_by(0.5) / 4.0, 12)
}
