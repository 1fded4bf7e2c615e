// Asks each question of waits and tasks that are at or near the default stage limit.
import waiting {
  BeyondFloats, Branch, Fraction, Outcome, Stage, Task, Wait, in_order, parallel, race, repeat,
  repeat_up_to, retry, retry_up_to, sequence, task, with_fallbacks, with_timeout,
}

data Wrong { what: Text }

fn check(what: Str, holds: Bool) {
  if not holds { fail Wrong { what } }
}

fn step(mean: Int, spread: Int) -> Wait { waiting.step(Fraction(mean), Fraction(spread)) }

// One loop through every stage, which is left half of the time.
fn ring(size: Size) -> Wait {
  waiting.network([Branch { to: "0" }], List.filled_by(size, i => Stage {
    name: "{i}",
    rate: Fraction(1),
    next: [
      Branch { to: "{(i + 1) % size}", chance: Fraction(1, if i + 1 == size { 2 } else { 1 }) },
    ],
  }))
}

fn check_floats(name: Str, wait: Wait) {
  check("{name} is near the limit", wait.stage_count() > 9_000)

  // By Cantelli's inequality, at most a fifth of any wait is two spreads above its mean.
  time = wait.percentile(80.0)
  check(
    "{name} has a likely percentile",
    time <= wait.float_mean() + 2.0 * wait.float_variance().sqrt(),
  )
  check("{name} finishes by its percentile", wait.chance_by(time).is_near(0.8, 1e-9))

  // Half of the last fifth is a tenth.
  left = wait.percentile_left(50.0, elapsed: time)
  check("{name} has one time left", wait.chance_after(time + left).is_near(0.1, 1e-9))
  check("{name} finishes in its time left", wait.chance_within(left, time).is_near(0.5, 1e-9))
}

// After ages, all that's left of a wait is its slowest stage.
fn check_overdue(name: Str, wait: Wait, slowest_rate: F64) {
  left = wait.percentile_left(50.0, elapsed: F64.max_value())
  check("{name} ends at its slowest rate", (left * slowest_rate).is_near((2.0).ln(), 1e-9))
}

fn is_refused(wait: Wait, percent: F64) -> Bool {
  _ = wait.percentile(percent) catch BeyondFloats(_) { return true }
  false
}

fn check_all(name: Str, wait: Wait) {
  check_floats(name, wait)
  variance = wait.variance().to_float() else panic("it fits in a float")
  check("{name} has one variance", wait.float_variance().is_near(variance, variance * 1e-8))
}

fn check_task(name: Str, made: Task) {
  check("{name} is near the limit", made.stage_count() > 9_000)

  deadline = made.duration().percentile(80.0)
  var ended = 0.0, mean = Fraction(0)
  for outcome in Outcome.all {
    (exact, by_deadline) = (made.chance(outcome), made.chance_by(outcome, deadline))
    chance = exact.to_float() else panic("it fits in a float")
    check("{name} has one chance", made.float_chance(outcome).is_near(chance, chance * 1e-10))
    ended += by_deadline
    if exact.is_zero() { continue }

    runs = made.duration_given(outcome)
    mean = mean.add(exact.mul(runs.mean()))
    check("{name} has one curve", by_deadline.is_near(chance * runs.chance_by(deadline), 1e-10))
  }

  check("{name} ends by its percentile", ended.is_near(0.8, 1e-9))
  check("{name} is made up of its outcomes", mean == made.duration().mean())
}

fn check_tasks() {
  timed = with_timeout(task(step(97, 10), Fraction(1, 50)), step(100, 10))
  check_task("a timed task", timed)
  check_task("a repeat", repeat(timed, pause: step(20, 10)))
  check_task("a limited repeat", repeat_up_to(100, task(step(10, 1), Fraction(1, 2))))
  check_task("tasks in order", in_order(List.filled(2_500, task(step(2, 1), Fraction(1, 2)))))
  check_task("fallbacks", with_fallbacks(List.filled(100, task(step(10, 1), Fraction(9, 10)))))
}

fn main() {
  pair = [step(97, 10), step(69, 7)]
  check_all("a step", step(100, 1))
  check_all("a network", ring(10_000))
  check_all("a sequence", sequence(List.filled(2_500, step(2, 1))))
  check_all("a limited retry", retry_up_to(100, step(10, 1), Fraction(1, 2)))
  check_all("a race", race(pair))
  check_all("a retry of parallel steps", retry(parallel(pair), Fraction(1, 5)))
  check_floats("parallel retries", parallel(pair.map(part => retry(part, Fraction(1, 5)))))
  check_overdue("a step", step(100, 1), 100.0)
  check_overdue("a sequence", sequence([parallel(pair), step(2, 2)]), 0.5)
  check_overdue("a far slower stage", sequence([step(99, 1), step(12, 12)]), 1.0 / 12.0)
  check_floats(
    "an unused pause",
    retry(step(7_200, 75), Fraction(0), waiting.exponential(Fraction(1_000))),
  )

  machines = List.filled_by(2_000, i => waiting.exponential(Fraction(1, 1_000_000 + i)))
  check_floats("a job and its machines", race([step(100, 1)] + machines))

  check("the ring's mean is exact", ring(10_000).mean() == Fraction(20_000))
  chances = waiting.win_chances(pair)
  check("somebody wins", chances[0].add(chances[1]) == Fraction(1))

  check("a level stretch is refused", is_refused(retry(step(100, 1), Fraction(1, 20)), 95.0))

  check_tasks()
}
