// Stages that no run can enter, such as the fallback of a task that never fails.
import waiting {
  Fraction, Outcome, Task, Wait, erlang, exponential, in_order, parallel, race, retry, sequence,
  task, with_fallbacks,
}

import ./helpers { agree, power_of_ten }
import ./task_recipe { TaskRecipe }
import ./wait_recipe { WaitRecipe }

fn two_hours() -> Wait { waiting.step(Fraction(7_200), Fraction(75)) }

test "a fast fallback that's never needed doesn't hold up a task's deadline or its median" {
  set_time_limit(60s)
  fallback = task(exponential(Fraction(1_000)), Fraction(0))
  made = with_fallbacks([task(two_hours(), Fraction(0)), fallback])
  expect made.stage_count() == 9_217
  expect made.chance_by(:success, 7_200.0).to_fixed(6) == "0.501385"
  expect made.duration().percentile(50.0).to_fixed(2) == "7199.74"
}

test "a fast pause that's never taken doesn't hold up a wait's deadline" {
  set_time_limit(60s)
  wait = retry(two_hours(), Fraction(0), pause: exponential(Fraction(1_000)))
  expect wait.stage_count() == 9_217
  expect wait.chance_by(7_200.0).to_fixed(6) == "0.501385"
}

type Length = Int where 1 <= it <= 300
type Power = Int where -400 <= it <= 400
type Tenths = Int where 1 <= it <= 999

// If this set the pace, most questions would take for ever or be refused.
data Unused { stages: Length, power: Power }

fn Unused.wait(self) -> Wait { erlang(@stages, power_of_ten(@power)) }

// The unused stages are numbered in among the others.
fn before_and_beside(first: Wait, wait: Wait) -> Wait {
  sequence([parallel([first, exponential(Fraction(2))]), wait])
}

test "a wait's answers are those that it has without its unused stages" (
  recipe: WaitRecipe,
  unused: Unused,
  tenths: Tenths,
) {
  first = exponential(Fraction(3))
  plain = before_and_beside(first, recipe.wait())
  padded = before_and_beside(retry(first, Fraction(0), unused.wait()), recipe.wait())
  expect padded.stage_count() == plain.stage_count() + 2 * unused.stages

  asked = F64(tenths) / 10.0
  expect agree(padded.chance_by(asked), plain.chance_by(asked), 12)
  expect agree(padded.chance_after(asked), plain.chance_after(asked), 12)
  expect agree(padded.percentile(asked), plain.percentile(asked), 12)
  expect agree(padded.chance_within(1.0, asked), plain.chance_within(1.0, asked), 12)
  expect agree(padded.percentile_left(50.0, asked), plain.percentile_left(50.0, asked), 12)
}

fn after_sure_task(fallbacks: [Task], then: Task) -> Task {
  in_order([with_fallbacks([task(exponential(Fraction(3)), Fraction(0))] + fallbacks), then])
}

test "a task's deadlines are those that it has without its unused stages" (
  recipe: TaskRecipe,
  unused: Unused,
  tenths: Tenths,
) {
  made = recipe.build().task
  plain = after_sure_task([], made)
  padded = after_sure_task([task(unused.wait(), Fraction(1, 2))], made)
  expect padded.stage_count() == plain.stage_count() + unused.stages

  for outcome in Outcome.all {
    for deadline in [F64(tenths) / 10.0, F64.infinity()] {
      expect agree(padded.chance_by(outcome, deadline), plain.chance_by(outcome, deadline), 12)
    }
  }
}

test "a slow stage that can't be reached has no part in the time left" {
  sure = task(retry(erlang(2, Fraction(1)), Fraction(1, 4)), Fraction(0))
  wait = with_fallbacks([sure, task(exponential(Fraction(1, 1000)), Fraction(0))]).duration()
  expect agree(wait.percentile_left(50.0, each(100.0, 1e6, 1e300)), 2.0 * (2.0).ln(), 12)
}

// Solving these 4,096 stages would take over a minute.
test "unused loops don't hold up an endless deadline" {
  loops = race(List.filled(12, retry(erlang(2, Fraction(1)), Fraction(1, 5))))
  made = after_sure_task([task(loops, Fraction(1))], task(erlang(2, Fraction(1)), Fraction(1, 4)))
  expect agree(made.chance_by(:failure, F64.infinity()), 0.25, 14)
}

test "a wait whose only rate that a float can hold is unused is still answered" {
  wait = retry(exponential(power_of_ten(-310)), Fraction(0), pause: exponential(Fraction(1)))
  expect agree(wait.chance_by(1e70), 1e-240, 11)
  expect agree(wait.chance_within(1e70, elapsed: 1.0), 1e-240, 11)
  expect agree(task(wait, Fraction(1, 2)).chance_by(:failure, 1e70), 0.5e-240, 11)
}
