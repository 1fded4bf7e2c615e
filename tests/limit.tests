// The stage limit, at each call that has one.
import waiting {
  Branch, Fraction, Invalid, Stage, Task, TooManyStages, Trapped, erlang, float_win_chances,
  in_order, network, parallel, race, repeat, repeat_up_to, retry, retry_up_to, sequence, step,
  step_with_variance, win_chances, with_fallbacks, with_timeout,
}

import ./helpers { row }

type Call =
  | erlang
  | step
  | step_with_variance
  | network
  | sequence
  | retry
  | retry_up_to
  | race
  | parallel
  | win_chances
  | float_win_chances
  | with_timeout
  | in_order
  | with_fallbacks
  | repeat
  | repeat_up_to

// A task that never fails, or that always does. What follows it counts, even if it's never reached.
fn task(stages: Int, failure: Int) -> Task { waiting.task(row(stages), Fraction(failure)) }

// A spread for which a step of mean 1 takes this many stages.
fn spread_for(stages: Int) -> Fraction { Fraction(1000, (stages * 1_000_000).isqrt()) }

fn separate_stages(count: Int) -> List<Stage> {
  List.filled_by(count, i => Stage { name: "{i}", rate: Fraction(1) })
}

// Makes a call that needs exactly this many stages.
fn Call.make(self, stages: Int, limit: Int) {
  (one, half) = (Fraction(1), Fraction(1, 2))
  match self {
    :erlang => _ = erlang(stages, one, limit)
    :step => _ = step(one, spread_for(stages), limit)
    :step_with_variance => _ = step_with_variance(one, Fraction(1, stages), limit)
    :network => _ = network([Branch { to: "0" }], separate_stages(stages), limit)
    :sequence => _ = sequence([row(stages - 1), row(1)], limit)
    :retry => _ = retry(row(1), half, row(stages - 1), limit)
    :retry_up_to => _ = retry_up_to(stages, row(1), half, none, limit)
    :race => _ = race([row(1), row(stages)], limit)
    :parallel => _ = parallel([row(stages)], limit)
    :win_chances => _ = win_chances([row(1), row(stages)], limit)
    :float_win_chances => _ = float_win_chances([row(1), row(stages)], limit)
    :with_timeout => _ = with_timeout(task(1, 0), row(stages), limit)
    :in_order => _ = in_order([task(1, 1), task(stages - 1, 0)], limit)
    :with_fallbacks => _ = with_fallbacks([task(1, 0), task(stages - 1, 0)], limit)
    :repeat => _ = repeat(task(1, 0), row(stages - 1), limit)
    :repeat_up_to => _ = repeat_up_to(stages, task(1, 0), none, limit)
  }
}

// The same, with no limit given.
fn Call.make_by_default(self, stages: Int) {
  (one, half) = (Fraction(1), Fraction(1, 2))
  match self {
    :erlang => _ = erlang(stages, one)
    :step => _ = step(one, spread_for(stages))
    :step_with_variance => _ = step_with_variance(one, Fraction(1, stages))
    :network => _ = network([Branch { to: "0" }], separate_stages(stages))
    :sequence => _ = sequence([row(stages)])
    :retry => _ = retry(row(stages), half)
    :retry_up_to => _ = retry_up_to(stages, row(1), half)
    :race => _ = race([row(stages)])
    :parallel => _ = parallel([row(stages)])
    :win_chances => _ = win_chances([row(stages)])
    :float_win_chances => _ = float_win_chances([row(stages)])
    :with_timeout => _ = with_timeout(task(stages, 0), row(1))
    :in_order => _ = in_order([task(stages, 0)])
    :with_fallbacks => _ = with_fallbacks([task(stages, 0)])
    :repeat => _ = repeat(task(stages, 0))
    :repeat_up_to => _ = repeat_up_to(stages, task(1, 0))
  }
}

test "each call accepts what just fits its limit, and says what one stage more needs" {
  call = each(Call.all)
  limit = each(2, 3, 7)
  expect call.make(limit, limit) succeeds

  message = {
    call.make(limit + 1, limit)
    "accepted"
  } catch e {
    "{e}"
  }

  expect message == "{limit + 1} stages are needed, and stage_limit is {limit}"
}

test "each call has a limit of 10,000, unless it's given a higher one" {
  set_time_limit(120s)
  call = each(Call.all)
  expect call.make_by_default(10_001) fails TooManyStages { limit: 10_000, .. }
  expect call.make(10_001, 10_001) succeeds
}

test "the stage limit can be reached and raised, but not passed" {
  expect erlang(10_000, Fraction(1)).stage_count() == 10_000
  expect erlang(10_001, Fraction(1)) fails TooManyStages { limit: 10_000, .. }
  expect erlang(10_001, Fraction(1), stage_limit: 10_001).stage_count() == 10_001
  expect erlang(Int.max_value(), Fraction(1)) fails TooManyStages { .. }
}

test "a spread that's too narrow for the stage limit is refused" {
  expect step(Fraction(100), Fraction(1)).stage_count() == 10_000
  expect step(Fraction(1), Fraction(2), stage_limit: 1) fails TooManyStages { .. }
  expect step(Fraction(1), Fraction(2), stage_limit: 2).stage_count() == 2
  expect step(Fraction(1), Fraction(1), stage_limit: 1).stage_count() == 1

  message = "{step(Fraction(1), Fraction(1, 1_000_000_000_000)).stage_count()}" catch e { "{e}" }
  expect message == "1000000000000000000000000 stages are needed, and stage_limit is 10000"
}

test "a network keeps to the stage limit" {
  start = [Branch { to: "a" }]
  stages = [
    Stage { name: "a", rate: Fraction(1), next: [Branch { to: "b" }] },
    Stage { name: "b", rate: Fraction(1) },
  ]

  expect network(start, stages, stage_limit: 2).stage_count() == 2
  expect network(start, stages, stage_limit: 1) fails TooManyStages { limit: 1, .. }
}

test "sequences and retries keep to the stage limit" {
  three = erlang(3, Fraction(1))
  two = erlang(2, Fraction(1))
  half = Fraction(1, 2)
  expect sequence([three, two], 5).stage_count() == 5
  expect sequence([three, two], 4) fails TooManyStages { limit: 4, .. }
  expect retry(three, half, two, 5).stage_count() == 5
  expect retry(three, half, two, 4) fails TooManyStages { limit: 4, .. }
  expect retry_up_to(3, three, half, two, 13).stage_count() == 13
  expect retry_up_to(3, three, half, two, 12) fails TooManyStages { limit: 12, .. }
  expect retry_up_to(Int.max_value(), three, half, two) fails TooManyStages { .. }
}

test "a retry is refused as invalid or as trapped before it's refused for its size" {
  (three, needed) = (erlang(3, Fraction(1)), Fraction(3).numerator)
  expect retry(three, Fraction(3, 2), stage_limit: 2) fails Invalid.not_a_chance(_)
  expect retry(three, Fraction(1), stage_limit: 2) fails Trapped { stage: "stage 1" }
  expect retry(three, Fraction(1, 2), stage_limit: 2) fails TooManyStages { needed, limit: 2 }
}

test "races and parallel waits keep to the stage limit" {
  both = [erlang(3, Fraction(1)), erlang(2, Fraction(1))]
  expect race(both, 6).stage_count() == 6 and parallel(both, 11).stage_count() == 11
  expect race(both, 5) fails TooManyStages { limit: 5, .. }
  expect win_chances(both, 5) fails TooManyStages { limit: 5, .. }
  expect parallel(both, 10) fails TooManyStages { limit: 10, .. }
}

test "a combination that could never be built is refused with its true size" {
  message = "{race(List.filled(30, erlang(10, Fraction(1)))).stage_count()}" catch e { "{e}" }
  expect message == "1{"0".repeat(30)} stages are needed, and stage_limit is 10000"
}

test "the stages of a task and its timer multiply, up to the limit" {
  long = task(100, 0)
  expect with_timeout(long, row(100)).stage_count() == 10_000
  needed = Fraction(10_100).numerator
  expect with_timeout(long, row(101)) fails TooManyStages { needed, limit: 10_000 }
  expect with_timeout(long, row(101), stage_limit: 10_100).stage_count() == 10_100
}

test "a billion attempts are refused at once" {
  timed = with_timeout(task(1, 0), row(2))
  needed = Fraction(2_000_000_000).numerator
  expect repeat_up_to(1_000_000_000, timed) fails TooManyStages { needed, limit: 10_000 }
  expect repeat_up_to(Int.max_value(), timed, pause: row(3)) fails TooManyStages { .. }
}
