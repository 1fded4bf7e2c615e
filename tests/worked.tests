// Tasks whose answers were worked out elsewhere.
import waiting {
  Fraction, Task, TooManyStages, Wait, erlang, exponential, in_order, sequence, task,
  with_fallbacks, with_timeout,
}

fn row(stages: Int) -> Wait { erlang(stages, Fraction(1)) }

fn step(mean: Int, spread: Int) -> Wait { waiting.step(Fraction(mean), Fraction(spread)) }

fn sure(wait: Wait) -> Task { task(wait, Fraction(0)) }

// One stage that never fails, with a timer of two.
fn timed() -> Task { with_timeout(sure(exponential(Fraction(1))), row(2)) }

fn moments(wait: Wait) -> (Fraction, Fraction) { (wait.mean(), wait.variance()) }

test "one stage beats a timer of two, three times in four" {
  made = timed()
  expect made.stage_count() == 2 and made.chance(:success) == Fraction(3, 4)
  expect moments(made.duration()) == (Fraction(3, 4), Fraction(7, 16))
}

fn short_and_long() -> List<Task> {
  [task(step(2, 1), Fraction(1, 10)), task(step(10, 5), Fraction(1, 5))]
}

test "two tasks in order stop at a failure, though the sequence of their durations doesn't" {
  made = in_order(short_and_long())
  expect made.stage_count() == 8 and made.chance(:success) == Fraction(18, 25)
  expect made.duration().mean() == Fraction(11)
  expect sequence(short_and_long().map(part => part.duration())).mean() == Fraction(12)
}

test "a fallback only runs after a failure" {
  made = with_fallbacks(short_and_long())
  expect made.stage_count() == 8 and made.chance(:success) == Fraction(49, 50)
  expect made.duration().mean() == Fraction(3)
}

test "the stages of a task and its timer multiply, up to the limit" {
  long = sure(row(100))
  expect with_timeout(long, row(100)).stage_count() == 10_000
  needed = Fraction(10_100).numerator
  expect with_timeout(long, row(101)) fails TooManyStages { needed, limit: 10_000 }
  expect with_timeout(long, row(101), stage_limit: 10_100).stage_count() == 10_100
}
