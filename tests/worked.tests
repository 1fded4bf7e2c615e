// Tasks whose answers were worked out elsewhere.
import waiting {
  Branch, Fraction, Invalid, Outcome, Stage, Task, Trapped, Wait, exponential, in_order, network,
  race, repeat, retry, repeat_up_to, sequence, task, with_fallbacks, with_timeout,
}

import ./helpers { agree, power_of_ten, row, step }

fn sure(wait: Wait) -> Task { task(wait, Fraction(0)) }

// One stage that never fails, with a timer of two.
fn timed() -> Task { with_timeout(sure(exponential(Fraction(1))), row(2)) }

fn moments(wait: Wait) -> (Fraction, Fraction) { (wait.mean(), wait.variance()) }

// The mean of the runs that succeed, and of those that fail.
fn means(made: Task) -> List<Fraction> {
  Outcome.all.map(outcome => made.duration_given(outcome).mean())
}

// The chances of having succeeded by the deadline, and of having failed.
fn chances_by(made: Task, deadline: F64) -> List<Text> {
  Outcome.all.map(outcome => made.chance_by(outcome, deadline).to_fixed(6))
}

test "one stage beats a timer of two, three times in four" {
  made = timed()
  expect made.stage_count() == 2 and made.chance(:success) == Fraction(3, 4)
  expect moments(made.duration()) == (Fraction(3, 4), Fraction(7, 16))
  expect moments(made.duration_given(:success)) == (Fraction(2, 3), Fraction(7, 18))
  expect moments(made.duration_given(:failure)) == (Fraction(1), Fraction(1, 2))
  expect chances_by(made, 1.0) == ["0.580831", "0.148499"]
}

test "a repeat knows that the failures are the slow attempts, which a retry doesn't" {
  pause = exponential(Fraction(2))
  made = repeat(timed(), pause)
  expect made.stage_count() == 3 and made.chance(:success) == Fraction(1)
  expect moments(made.duration()) == (Fraction(7, 6), Fraction(59, 36))
  expect retry(timed().duration(), Fraction(1, 4), pause).variance() == Fraction(49, 36)
  expect made.duration_given(:failure) fails Invalid.not_positive("the chance of failure", _)
}

test "a call that's repeated if it times out has a 99th percentile of 214, and not 166" {
  (call, timer) = (step(50, 40), step(100, 10))
  attempt = with_timeout(sure(call), timer)
  expect repeat(attempt).duration().percentile(99.0).round() == 214.0
  expect retry(race([call, timer]), attempt.chance(:failure)).percentile(99.0).round() == 166.0
}

test "two attempts have one pause" {
  made = repeat_up_to(2, timed(), pause: exponential(Fraction(2)))
  expect made.stage_count() == 5 and made.chance(:success) == Fraction(15, 16)
  expect made.duration().mean() == Fraction(17, 16)
  expect means(made) == [Fraction(29, 30), Fraction(5, 2)]
  expect chances_by(made, 2.0) == ["0.811962", "0.023198"]
}

fn short_and_long() -> List<Task> {
  [task(step(2, 1), Fraction(1, 10)), task(step(10, 5), Fraction(1, 5))]
}

test "two tasks in order stop at a failure, though the sequence of their durations doesn't" {
  made = in_order(short_and_long())
  expect made.stage_count() == 8 and made.chance(:success) == Fraction(18, 25)
  expect made.duration().mean() == Fraction(11)
  expect means(made) == [Fraction(12), Fraction(59, 7)]
  expect sequence(short_and_long().map(part => part.duration())).mean() == Fraction(12)
}

test "a fallback only runs after a failure" {
  made = with_fallbacks(short_and_long())
  expect made.stage_count() == 8 and made.chance(:success) == Fraction(49, 50)
  expect made.duration().mean() == Fraction(3)
  expect means(made) == [Fraction(138, 49), Fraction(12)]
}

test "a login that's followed by a sure failure can only be repeated with a cap" {
  login = network([Branch { to: "login" }], [Stage { name: "login", rate: Fraction(1) }])
  doomed = with_timeout(in_order([sure(login), task(row(1), Fraction(1))]), row(1))
  expect repeat(doomed) fails Trapped { stage: "login" }

  capped = repeat_up_to(3, doomed)
  expect capped.stage_count() == 6 and capped.chance(:success) == Fraction(0)
  expect capped.duration().mean() == Fraction(9, 4)
}

test "ten attempts all but never fail" {
  made = repeat_up_to(10, task(row(1), Fraction(1, 1000)))
  expect made.chance(:failure) == power_of_ten(-30)
  expect agree(made.float_chance(:failure), 1e-30, 13)
  expect moments(made.duration_given(:failure)) == (Fraction(10), Fraction(10))
}

test "a cache falls back on a query that's timed and repeated" {
  query = with_timeout(task(step(50, 40), Fraction(1, 50)), step(100, 10))
  lookup = task(step(2, 1), Fraction(3, 10))
  made = with_fallbacks([lookup, repeat_up_to(3, query, pause: step(20, 10))])
  expect made.stage_count() == 612
  expect made.float_chance(:failure).to_fixed(9) == "0.000680901"
  expect made.chance_by(:success, 200.0).to_fixed(6) == "0.992332"

  successes = made.duration_given(:success)
  expect successes.float_mean().to_fixed(4) == "18.5471"
  expect successes.percentile(99.0).to_fixed(2) == "185.52"
}
