import waiting {
  BeyondFloats, Branch, Fraction, Invalid, Stage, Wait, erlang, exponential, network, parallel,
  repeat_up_to, retry, sequence, task, with_timeout,
}

import ./helpers { agree, float, power_of_ten, step }
import ./wait_model { Drawn }
import ./wait_recipe { WaitRecipe, every_kind }

type Tenths = Int where 1 <= it <= 999

fn two_stages() -> Wait { erlang(2, Fraction(1)) }

test "one stage has as long left as it ever had" {
  (wait, elapsed) = (exponential(Fraction(1, 2)), each(3.0, 0.0))
  expect wait.chance_within(2.0, elapsed).to_fixed(6) == "0.632121"
  expect wait.percentile_left(50.0, elapsed).to_fixed(6) == "1.386294"
}

test "two stages in a row have less left once they've run for a while" {
  wait = two_stages()
  expect wait.chance_within(1.0, elapsed: 1.0).to_fixed(6) == "0.448181"
  expect wait.percentile_left(50.0, elapsed: 1.0).to_fixed(6) == "1.146193"
  expect wait.percentile_left(95.0, elapsed: 1.0).to_fixed(6) == "4.113003"
  expect wait.chance_within(1.0, elapsed: 0.0).to_fixed(6) == "0.264241"
  expect wait.percentile_left(50.0, elapsed: 0.0).to_fixed(6) == "1.678347"
}

test "the time left grows when a run has likely taken the slow route" {
  wait = network(
    [
      Branch { to: "fast", chance: Fraction(9, 10) },
      Branch { to: "slow", chance: Fraction(1, 10) },
    ],
    [Stage { name: "fast", rate: Fraction(1) }, Stage { name: "slow", rate: Fraction(1, 10) }],
  )

  expect wait.chance_within(2.0, elapsed: 0.0).to_fixed(6) == "0.796325"
  expect wait.percentile_left(50.0, elapsed: 0.0).to_fixed(6) == "0.792071"
  expect wait.chance_within(2.0, elapsed: 5.0).to_fixed(6) == "0.243385"
  expect wait.percentile_left(50.0, elapsed: 5.0).to_fixed(6) == "5.983127"
}

test "the README's job has about 3.3 left after 25" {
  job = sequence([parallel([step(12, 4), step(9, 6)]), retry(step(5, 2), Fraction(1, 5))])
  expect job.chance_within(5.0, elapsed: 25.0).to_fixed(6) == "0.652283"
  expect job.percentile_left(50.0, elapsed: 25.0).to_fixed(5) == "3.31841"
  expect job.percentile_left(95.0, elapsed: 25.0).to_fixed(4) == "13.8007"
}

test "a task's duration has a time left" {
  attempt = with_timeout(task(exponential(Fraction(1)), Fraction(0)), two_stages())
  wait = repeat_up_to(2, attempt, pause: exponential(Fraction(2))).duration()
  expect wait.chance_within(1.0, elapsed: 2.0).to_fixed(6) == "0.635347"
  expect wait.percentile_left(90.0, elapsed: 2.0).to_fixed(6) == "2.100119"
}

test "the failures of a task that's timed and repeated have a time left" {
  attempt = with_timeout(task(step(2, 1), Fraction(1, 10)), step(3, 3))
  made = repeat_up_to(2, attempt, pause: exponential(Fraction(2)))
  expect made.stage_count() == 9 and made.chance(:failure) == Fraction(38_105_929, 144_120_025)

  failures = made.duration_given(:failure)
  expect failures.mean() == Fraction(227_375, 86_422)
  expect failures.percentile_left(50.0, elapsed: 2.0).to_fixed(6) == "1.075931"
  expect failures.chance_within(1.0, elapsed: 2.0).to_fixed(6) == "0.469958"
}

test "a job whose two slowest stages are tied has less and less time left" {
  slow = exponential(Fraction(1, 10))
  job = sequence([slow, step(2, 1), slow])
  expect job.percentile_left(50.0, elapsed: 10.0).to_fixed(5) == "12.09494"
  expect job.percentile_left(50.0, elapsed: 1e3).to_fixed(6) == "7.000690"
  expect job.percentile_left(50.0, elapsed: 1e5).to_fixed(6) == "6.932165"
}

test "a further time and a percent have the same edges as for a wait that hasn't begun" {
  (wait, elapsed) = (two_stages(), each(1.0, 0.0, F64.max_value()))
  for further in [0.0, -1.0, -F64.infinity()] { expect wait.chance_within(further, elapsed) == 0.0 }
  expect wait.chance_within(F64.infinity(), elapsed) == 1.0
  expect wait.chance_within(F64.nan(), elapsed) fails Invalid.deadline_is_nan
  expect wait.percentile_left(0.0, elapsed) == 0.0
  for percent in [-1.0, 100.0, F64.infinity(), F64.nan()] {
    expect wait.percentile_left(percent, elapsed) fails Invalid.not_a_percent(_)
  }
}

test "the time left keeps its edges at a rate that no float can hold" {
  wait = exponential(power_of_ten(400))
  expect wait.chance_within(0.0, elapsed: 1.0) == 0.0
  expect wait.chance_within(F64.infinity(), elapsed: 1.0) == 1.0
  expect wait.chance_within(F64.nan(), elapsed: 1.0) fails Invalid.deadline_is_nan
  expect wait.percentile_left(0.0, elapsed: 1.0) == 0.0
  expect wait.percentile_left(100.0, elapsed: 1.0) fails Invalid.not_a_percent(_)
}

test "an elapsed time is finite and at least 0, whatever else is asked" {
  elapsed = each(-1.0, -5e-324, F64.infinity(), -F64.infinity(), F64.nan())
  asked = each(0.0, 50.0, -1.0, F64.infinity(), F64.nan())
  wait = erlang(2, power_of_ten(each(0, 400)))
  expect wait.chance_within(asked, elapsed) fails Invalid.not_an_elapsed_time(_)
  expect wait.percentile_left(asked, elapsed) fails Invalid.not_an_elapsed_time(_)
}

test "a time left that floats can't find is refused" {
  expect two_stages().percentile_left(0.9e-200, elapsed: 1.0) fails BeyondFloats {}
  expect erlang(100, power_of_ten(-307)).percentile_left(50.0, elapsed: 1.0) fails BeyondFloats {}

  unheld = exponential(power_of_ten(each(-400, 400)))
  expect unheld.chance_within(1.0, elapsed: 1.0) fails BeyondFloats {}
}

test "with no time elapsed, the answers are the wait's own" (recipe: WaitRecipe, tenths: Tenths) {
  (wait, asked) = (recipe.wait(), F64(tenths) / 10.0)
  for elapsed in [0.0, -0.0] {
    expect wait.chance_within(asked / 10.0, elapsed) == wait.chance_by(asked / 10.0)
    expect wait.percentile_left(asked, elapsed) == wait.percentile(asked)
  }

  expect agree(wait.percentile_left(asked, elapsed: 5e-324), wait.percentile(asked), 12)
}

// Of the runs that last for the elapsed time, the percent are those that don't last for the whole.
fn expect_share_of_deadlines(wait: Wait, percent: F64, elapsed: F64) {
  left = wait.percentile_left(percent, elapsed)
  expect agree(
    wait.chance_after(elapsed + left) / wait.chance_after(elapsed),
    1.0 - percent / 100.0,
    11,
  )
  expect agree(wait.chance_within(left, elapsed), percent / 100.0, 12)
}

test "a random wait's time left agrees with its deadlines" (
  recipe: WaitRecipe,
  percent: Tenths,
  elapsed: Tenths,
) {
  wait = recipe.wait()
  expect_share_of_deadlines(wait, F64(percent) / 10.0, float(wait.mean()) * F64(elapsed) / 200.0)
}

test "each kind of wait has a time left that agrees with its deadlines" {
  elapsed = each(1e-9, 0.7, 40.0)
  for wait in every_kind() { expect_share_of_deadlines(wait, 90.0, elapsed) }
}

test "a tiny chance of finishing soon keeps its digits" {
  elapsed = each(1e-40, 1.0, 300.0)

  // That's the further time, by the chance of being in the last stage.
  chance = 1e-150 * elapsed / (1.0 + elapsed)
  expect agree(two_stages().chance_within(1e-150, elapsed), chance, 12)
  expect agree(two_stages().percentile_left(100.0 * chance, elapsed), 1e-150, 12)
}

test "a very fast part beside a wait changes none of its time left" (
  drawn: Drawn,
  elapsed: Tenths,
) {
  wait = drawn.wait()
  time = float(wait.mean()) * F64(elapsed) / 10.0
  both = parallel([wait, erlang(2, power_of_ten(15))])
  expect agree(both.chance_within(0.3, time), wait.chance_within(0.3, time), 11)
  expect agree(both.percentile_left(99.0, time), wait.percentile_left(99.0, time), 11)
}

test "a tiny chance of finishing soon keeps its digits when rates are far apart" {
  // However rare the slow route is, a run is on it, and in its last stage with a chance of 1e-100.
  rare = power_of_ten(each(-1, -14, -16, -250, -400))
  wait = network(
    [Branch { to: "fast", chance: Fraction(1).sub(rare) }, Branch { to: "slow", chance: rare }],
    [
      Stage { name: "fast", rate: power_of_ten(9) },
      Stage { name: "slow", rate: power_of_ten(-100), next: [Branch { to: "last" }] },
      Stage { name: "last", rate: power_of_ten(-175) },
    ],
  )

  expect agree(wait.chance_within(1.0, elapsed: 1.0), 1.5e-275, 11)
}
