// Tasks that are nested in every way, against the plain version and against one another.
import waiting {
  Fraction, Invalid, Outcome, Task, Trapped, exponential, repeat, win_chances, with_timeout,
}

import ./helpers { agree, float }
import ./task_recipe { TaskRecipe, Twins, every_nesting }

fn expect_same_answers(twins: Twins) {
  (task, plain) = (twins.task, twins.plain)
  expect task.stage_count() == plain.size() and task.duration().stage_count() == plain.size()

  for outcome in Outcome.all {
    expected = plain.partial_moments(outcome)
    expect task.chance(outcome) == expected[0]
    expect agree(task.float_chance(outcome), float(expected[0]), 13)
    expect task.float_chance(outcome) <= 1.0

    if expected[0].is_zero() {
      expect task.duration_given(outcome) fails Invalid.not_positive(_, _)
    } else {
      wait = task.duration_given(outcome)
      expect wait.stage_count() <= plain.size()
      expect wait.moments(2) == [1, 2].map(k => expected[k].div(expected[0]))
    }
  }

  (successes, failures) = (plain.partial_moments(:success), plain.partial_moments(:failure))
  expect task.duration().moments(2) == [1, 2].map(k => successes[k].add(failures[k]))

  if successes[0].is_zero() {
    expect repeat(task) fails Trapped { .. }
  } else {
    // By Wald's identity, it takes 1 / chance attempts of the usual length.
    repeated = repeat(task)
    expect repeated.chance(:success) == Fraction(1)
    expect repeated.duration().mean() == task.duration().mean().div(successes[0])
  }
}

fn expect_outcomes_add_up(task: Task) {
  expect task.chance(:success).add(task.chance(:failure)) == Fraction(1)

  var mean = Fraction(0)
  for outcome in Outcome.all {
    chance = task.chance(outcome)
    if chance.is_positive() {
      mean = mean.add(chance.mul(task.duration_given(outcome).mean()))
    }
  }

  expect task.duration().mean() == mean
}

// One stage beats the runs that succeed just as often as it times them out.
fn expect_successes_race_fairly(task: Task) {
  if task.chance(:success).is_zero() { return }
  timer = exponential(Fraction(2, 3))
  in_time = win_chances([task.duration_given(:success), timer])[0]
  expect with_timeout(task, timer).chance(:success) == task.chance(:success).mul(in_time)
}

fn expect_same_deadlines(twins: Twins) {
  task = twins.task
  for outcome in Outcome.all {
    chances = task.chances_by(outcome, [1.5, 0.4, 1e300, F64.infinity()])
    expect agree(chances[0], twins.plain.chance_by(outcome, 1.5), 10)
    expect agree(chances[1], twins.plain.chance_by(outcome, 0.4), 10)

    overall = float(task.chance(outcome))
    expect agree(chances[2], overall, 12) and agree(chances[3], overall, 13)
    expect chances.all(chance => 0.0 <= chance <= 1.0)
    if overall > 0.0 {
      expect agree(chances[0], overall * task.duration_given(outcome).chance_by(1.5), 12)
    }
  }
}

test "a random task meets deadlines as its plain version does" (recipe: TaskRecipe) {
  expect_same_deadlines(recipe.build())
}

test "each nesting meets deadlines as its plain version does" {
  for twins in every_nesting() { expect_same_deadlines(twins) }
}

test "a random task's outcomes make up the whole of it" (recipe: TaskRecipe) {
  expect_outcomes_add_up(recipe.build().task)
}

test "a random task's successes are an ordinary wait" (recipe: TaskRecipe) {
  expect_successes_race_fairly(recipe.build().task)
}

test "a random task has the answers of its plain version" (recipe: TaskRecipe) {
  expect_same_answers(recipe.build())
}

test "each way of building nests in each other way" {
  for twins in every_nesting() {
    expect_same_answers(twins)
    expect_outcomes_add_up(twins.task)
    expect_successes_race_fairly(twins.task)
  }
}
