// Tasks that are nested in every way, against the plain version.
import waiting { Fraction, Outcome, Trapped, repeat }

import ./model { agree, float }
import ./plan { Plan, Twins, every_nesting }

fn expect_same_answers(twins: Twins) {
  (task, plain) = (twins.task, twins.plain)
  expect task.stage_count() == plain.size() and task.duration().stage_count() == plain.size()

  for outcome in Outcome.all {
    expected = plain.partial_moments(outcome)
    expect task.chance(outcome) == expected[0]
    expect agree(task.float_chance(outcome), float(expected[0]), 13)
    expect task.float_chance(outcome) <= 1.0
  }

  (successes, failures) = (plain.partial_moments(:success), plain.partial_moments(:failure))
  expect task.duration().moments(2) == [1, 2].map(k => successes[k].add(failures[k]))

  if successes[0].is_zero() {
    expect repeat(task) fails Trapped { .. }
  } else {
    // By Wald's identity, it takes 1 / chance attempts of the usual length.
    repeated = repeat(task)
    expect repeated.chance(:success) == Fraction(1)
    expect repeated.duration().mean() == task.duration().mean().div(successes[0])
  }
}

test "a random task has the answers of its plain version" (plan: Plan) {
  expect_same_answers(plan.build())
}

test "each way of building nests in each other way" {
  for twins in every_nesting() { expect_same_answers(twins) }
}
