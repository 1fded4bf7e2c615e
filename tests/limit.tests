// The stage limit, at each call that has one.
import waiting { Branch, Fraction, Stage, Task, TooManyStages }

import ./helpers { row }

type Call =
  | erlang
  | step
  | step_with_variance
  | network
  | sequence
  | retry
  | retry_up_to
  | race
  | parallel
  | win_chances
  | float_win_chances
  | with_timeout
  | in_order
  | with_fallbacks
  | repeat
  | repeat_up_to

// A task that never fails, or that always does. What follows it counts, even if it's never reached.
fn task(stages: Int, failure: Int) -> Task { waiting.task(row(stages), Fraction(failure)) }

// A spread for which a step of mean 1 takes this many stages.
fn spread_for(stages: Int) -> Fraction { Fraction(1000, (stages * 1_000_000).isqrt()) }

fn separate_stages(count: Int) -> List<Stage> {
  List.filled_by(count, i => Stage { name: "{i}", rate: Fraction(1) })
}

// Makes a call that needs exactly this many stages.
fn Call.make(self, stages: Int, limit: Int) {
  (one, half) = (Fraction(1), Fraction(1, 2))
  match self {
    :erlang => _ = waiting.erlang(stages, one, limit)
    :step => _ = waiting.step(one, spread_for(stages), limit)
    :step_with_variance => _ = waiting.step_with_variance(one, Fraction(1, stages), limit)
    :network => _ = waiting.network([Branch { to: "0" }], separate_stages(stages), limit)
    :sequence => _ = waiting.sequence([row(stages - 1), row(1)], limit)
    :retry => _ = waiting.retry(row(1), half, row(stages - 1), limit)
    :retry_up_to => _ = waiting.retry_up_to(stages, row(1), half, none, limit)
    :race => _ = waiting.race([row(1), row(stages)], limit)
    :parallel => _ = waiting.parallel([row(stages)], limit)
    :win_chances => _ = waiting.win_chances([row(1), row(stages)], limit)
    :float_win_chances => _ = waiting.float_win_chances([row(1), row(stages)], limit)
    :with_timeout => _ = waiting.with_timeout(task(1, 0), row(stages), limit)
    :in_order => _ = waiting.in_order([task(1, 1), task(stages - 1, 0)], limit)
    :with_fallbacks => _ = waiting.with_fallbacks([task(1, 0), task(stages - 1, 0)], limit)
    :repeat => _ = waiting.repeat(task(1, 0), row(stages - 1), limit)
    :repeat_up_to => _ = waiting.repeat_up_to(stages, task(1, 0), none, limit)
  }
}

// The same, with no limit given.
fn Call.make_by_default(self, stages: Int) {
  (one, half) = (Fraction(1), Fraction(1, 2))
  match self {
    :erlang => _ = waiting.erlang(stages, one)
    :step => _ = waiting.step(one, spread_for(stages))
    :step_with_variance => _ = waiting.step_with_variance(one, Fraction(1, stages))
    :network => _ = waiting.network([Branch { to: "0" }], separate_stages(stages))
    :sequence => _ = waiting.sequence([row(stages)])
    :retry => _ = waiting.retry(row(stages), half)
    :retry_up_to => _ = waiting.retry_up_to(stages, row(1), half)
    :race => _ = waiting.race([row(stages)])
    :parallel => _ = waiting.parallel([row(stages)])
    :win_chances => _ = waiting.win_chances([row(stages)])
    :float_win_chances => _ = waiting.float_win_chances([row(stages)])
    :with_timeout => _ = waiting.with_timeout(task(stages, 0), row(1))
    :in_order => _ = waiting.in_order([task(stages, 0)])
    :with_fallbacks => _ = waiting.with_fallbacks([task(stages, 0)])
    :repeat => _ = waiting.repeat(task(stages, 0))
    :repeat_up_to => _ = waiting.repeat_up_to(stages, task(1, 0))
  }
}

test "each call accepts what just fits its limit, and says what one stage more needs" {
  call = each(Call.all)
  limit = each(2, 3, 7)
  expect call.make(limit, limit) succeeds

  message = {
    call.make(limit + 1, limit)
    "accepted"
  } catch e {
    "{e}"
  }

  expect message == "{limit + 1} stages are needed, and stage_limit is {limit}"
}

test "each call has a limit of 10,000, unless it's given a higher one" {
  set_time_limit(120s)
  call = each(Call.all)
  expect call.make_by_default(10_001) fails TooManyStages { limit: 10_000, .. }
  expect call.make(10_001, 10_001) succeeds
}
