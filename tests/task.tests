// Tasks at their simplest, and what they refuse.
import waiting {
  Branch, Fraction, Invalid, Stage, Trapped, Wait, erlang, exponential, in_order, network, repeat,
  repeat_up_to, retry, task, with_fallbacks, with_timeout,
}

import ./helpers { agree, float, power_of_ten }
import ./wait_recipe { WaitRecipe }

type Fifths = Int where 0 <= it <= 5

test "a task has its wait's stages and times, and the chance that it was given" (
  recipe: WaitRecipe,
  fifths: Fifths,
) {
  wait = recipe.wait()
  made = task(wait, Fraction(fifths, 5))
  expect made.stage_count() == wait.stage_count()
  expect made.duration().moments(2) == wait.moments(2)
  expect made.chance(:failure) == Fraction(fifths, 5)
  expect made.chance(:success) == Fraction(5 - fifths, 5)
  expect agree(made.float_chance(:failure), F64(fifths) / 5.0, 13)
  expect agree(made.float_chance(:success), F64(5 - fifths) / 5.0, 13)
}

test "a tiny chance of either outcome keeps its digits" {
  tiny = power_of_ten(each(-17, -100, -307))
  wait = exponential(power_of_ten(each(-400, 0, 400)))
  expect agree(task(wait, tiny).float_chance(:failure), float(tiny), 13)
  expect task(wait, tiny).float_chance(:success) == 1.0
  expect agree(task(wait, Fraction(1).sub(tiny)).float_chance(:success), float(tiny), 13)
}

test "a tiny chance of timing out keeps its digits, and its runs are still exact" {
  // Each of the timer's stages has to beat the task's one, at even odds.
  made = with_timeout(task(exponential(Fraction(1)), Fraction(0)), erlang(900, Fraction(1)))
  expect agree(made.float_chance(:failure), (0.5).powi(900), 13)
  expect agree(made.chance_by(:failure, 1e4), (0.5).powi(900), 12)
  expect made.duration_given(:failure).mean() == Fraction(450)
}

test "a failure chance has to be from 0 to 1" {
  odd = each(Fraction(-1, 2), Fraction(3, 2))
  expect task(exponential(Fraction(1)), odd) fails Invalid.not_a_chance(odd)
}

test "a list of one task is that task, and an empty list is refused" {
  only = task(exponential(Fraction(2)), Fraction(1, 3))
  made = each(in_order([only]), with_fallbacks([only]))
  expect made.chance(:failure) == Fraction(1, 3) and made.duration().mean() == Fraction(1, 2)
  expect in_order([]) fails Invalid.nothing_to_combine
  expect with_fallbacks([]) fails Invalid.nothing_to_combine
}

test "one attempt has no pause, and fewer are refused" {
  only = task(exponential(Fraction(2)), Fraction(1, 3))
  made = repeat_up_to(1, only, pause: exponential(Fraction(1)))
  expect made.stage_count() == 1 and made.chance(:failure) == Fraction(1, 3)
  expect made.duration().mean() == Fraction(1, 2)

  cap = each(0, -1, Int.min_value())
  expect repeat_up_to(cap, only) fails Invalid.not_positive("the number of attempts", _)
}

fn named(name: Str) -> Wait {
  network([Branch { to: name }], [Stage { name, rate: Fraction(1) }])
}

test "a repeat that can never succeed names a stage that it begins in, wherever the cause lies" {
  (never_works, works) = (task(named("dial"), Fraction(1)), task(named("talk"), Fraction(0)))
  attempt = each(
    never_works,
    in_order([never_works, works]),
    in_order([repeat(task(named("dial"), Fraction(1, 2)), named("rest")), works, never_works]),
    with_fallbacks([never_works, in_order([works, never_works])]),
    with_timeout(repeat_up_to(2, never_works, named("rest")), named("timer")),
  )

  expect repeat(attempt, named("rest")) fails Trapped { stage: "dial" }
  expect repeat(attempt, named("rest"), stage_limit: 1) fails Trapped { stage: "dial" }
  expect retry(attempt.duration(), Fraction(1)) fails Trapped { stage: "dial" }
}

test "a repeat is accepted however small its chance is, and keeps stages that it never reaches" {
  one = exponential(Fraction(1))
  rare = task(one, Fraction(1).sub(power_of_ten(-400)))
  expect repeat(rare).duration().mean() == power_of_ten(400)

  made = repeat(with_fallbacks([task(one, Fraction(0)), task(one, Fraction(1))]), pause: one)
  expect made.stage_count() == 3 and made.duration().mean() == Fraction(1)
}

test "the runs of one outcome keep their first stage's name, and drop the stages that they miss" {
  made = with_fallbacks([
    task(named("dial"), Fraction(1)),
    task(named("talk"), Fraction(0)),
    task(exponential(power_of_ten(400)), Fraction(0)),
  ])

  wait = made.duration_given(:success)
  expect wait.stage_count() == 2 and agree(wait.chance_after(1.0), 2.0 * (-1.0).exp(), 13)
  expect retry(wait, Fraction(1)) fails Trapped { stage: "dial" }
}

// Solving this exactly would take minutes.
test "a large repeat is known to succeed without being solved" {
  call = task(waiting.step(Fraction(50), Fraction(40)), Fraction(1, 50))
  made = repeat(with_timeout(call, waiting.step(Fraction(140), Fraction(2))))
  expect made.chance(:success) == Fraction(1)
  expect agree(made.duration_given(:success).float_mean(), made.duration().float_mean(), 13)
}
