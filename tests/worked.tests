// Tasks whose answers were worked out elsewhere.
import waiting { Fraction, Task, TooManyStages, Wait, erlang, exponential, task, with_timeout }

fn row(stages: Int) -> Wait { erlang(stages, Fraction(1)) }

fn sure(wait: Wait) -> Task { task(wait, Fraction(0)) }

// One stage that never fails, with a timer of two.
fn timed() -> Task { with_timeout(sure(exponential(Fraction(1))), row(2)) }

fn moments(wait: Wait) -> (Fraction, Fraction) { (wait.mean(), wait.variance()) }

test "one stage beats a timer of two, three times in four" {
  made = timed()
  expect made.stage_count() == 2 and made.chance(:success) == Fraction(3, 4)
  expect moments(made.duration()) == (Fraction(3, 4), Fraction(7, 16))
}

test "the stages of a task and its timer multiply, up to the limit" {
  long = sure(row(100))
  expect with_timeout(long, row(100)).stage_count() == 10_000
  needed = Fraction(10_100).numerator
  expect with_timeout(long, row(101)) fails TooManyStages { needed, limit: 10_000 }
  expect with_timeout(long, row(101), stage_limit: 10_100).stage_count() == 10_100
}
