// Tasks whose answers were worked out elsewhere.
import waiting {
  Fraction, Task, TooManyStages, Wait, erlang, exponential, in_order, repeat_up_to, sequence, task,
  with_fallbacks, with_timeout,
}

import ./model { agree, power_of_ten }

fn row(stages: Int) -> Wait { erlang(stages, Fraction(1)) }

fn step(mean: Int, spread: Int) -> Wait { waiting.step(Fraction(mean), Fraction(spread)) }

fn sure(wait: Wait) -> Task { task(wait, Fraction(0)) }

// One stage that never fails, with a timer of two.
fn timed() -> Task { with_timeout(sure(exponential(Fraction(1))), row(2)) }

fn moments(wait: Wait) -> (Fraction, Fraction) { (wait.mean(), wait.variance()) }

test "one stage beats a timer of two, three times in four" {
  made = timed()
  expect made.stage_count() == 2 and made.chance(:success) == Fraction(3, 4)
  expect moments(made.duration()) == (Fraction(3, 4), Fraction(7, 16))
}

test "two attempts have one pause" {
  made = repeat_up_to(2, timed(), pause: exponential(Fraction(2)))
  expect made.stage_count() == 5 and made.chance(:success) == Fraction(15, 16)
  expect made.duration().mean() == Fraction(17, 16)
}

fn short_and_long() -> List<Task> {
  [task(step(2, 1), Fraction(1, 10)), task(step(10, 5), Fraction(1, 5))]
}

test "two tasks in order stop at a failure, though the sequence of their durations doesn't" {
  made = in_order(short_and_long())
  expect made.stage_count() == 8 and made.chance(:success) == Fraction(18, 25)
  expect made.duration().mean() == Fraction(11)
  expect sequence(short_and_long().map(part => part.duration())).mean() == Fraction(12)
}

test "a fallback only runs after a failure" {
  made = with_fallbacks(short_and_long())
  expect made.stage_count() == 8 and made.chance(:success) == Fraction(49, 50)
  expect made.duration().mean() == Fraction(3)
}

test "the stages of a task and its timer multiply, up to the limit" {
  long = sure(row(100))
  expect with_timeout(long, row(100)).stage_count() == 10_000
  needed = Fraction(10_100).numerator
  expect with_timeout(long, row(101)) fails TooManyStages { needed, limit: 10_000 }
  expect with_timeout(long, row(101), stage_limit: 10_100).stage_count() == 10_100
}

test "a billion attempts are refused at once" {
  needed = Fraction(2_000_000_000).numerator
  expect repeat_up_to(1_000_000_000, timed()) fails TooManyStages { needed, limit: 10_000 }
  expect repeat_up_to(Int.max_value(), timed(), pause: row(3)) fails TooManyStages { .. }
}

test "ten attempts all but never fail" {
  made = repeat_up_to(10, task(row(1), Fraction(1, 1000)))
  expect made.chance(:failure) == power_of_ten(-30)
  expect agree(made.float_chance(:failure), 1e-30, 13)
}

test "a cache falls back on a query that's timed and repeated" {
  query = with_timeout(task(step(50, 40), Fraction(1, 50)), step(100, 10))
  lookup = task(step(2, 1), Fraction(3, 10))
  made = with_fallbacks([lookup, repeat_up_to(3, query, pause: step(20, 10))])
  expect made.stage_count() == 612
  expect made.float_chance(:failure).to_fixed(9) == "0.000680901"
}
