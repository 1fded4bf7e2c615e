// Random waiting times, made of stages that each end at a constant rate.

pub module

import big { Integer }

import ./src/arithmetic { Arithmetic, total }
import ./src/chain { Chain }
import ./src/concurrent { product }
import ./src/curve { Curve }
import ./src/equations { has_mean, has_variance }
import ./src/fallible { Fallible }
import ./src/fit { fewest_stages, fit }
import ./src/fraction
import ./src/given
import ./src/named
import ./src/problem { check_chance, check_positive, check_size, checked_float }
import ./src/rates { Rates }
import ./src/ratio { sum }
import ./src/serial
import ./src/solver
import ./src/wide { Wide }

pub type Fraction = fraction.Fraction
pub type Branch = named.Branch
pub type Stage = named.Stage
pub type Outcome = fallible.Outcome
pub type BeyondFloats = problem.BeyondFloats
pub type Invalid = problem.Invalid
pub type TooManyStages = problem.TooManyStages
pub type Trapped = problem.Trapped

// The exact numbers that claims are about. Code has no use for one.
pub type Ratio = ratio.Ratio

// The most stages that a call may build. The upper end is what the `graph` package can search.
pub type StageLimit = Int where 1 <= it < 1 << 30

pub const default_stage_limit = 10_000

// A random length of time, which always comes to an end: a phase-type distribution. The unit of
// time is whichever one its rates were given in.
pub type Wait {
  chain: Chain,
  first_stage: Text = "stage 1",  // A stage that it can begin in, for a refusal to name.
}

// Returns a single stage, whose mean is 1 / rate.
pub fn exponential(rate: Fraction) -> Wait fails Invalid {
  check_positive("the rate", rate)
  Wait { chain: chain.erlang(1, rate) }
}

// Returns `stages` stages in a row, which all end at the same rate.
pub fn erlang(stages: Int, rate: Fraction, stage_limit: StageLimit = default_stage_limit) -> Wait
    fails Invalid | TooManyStages {
  claim succeeds == (rate.is_positive() and 1 <= stages <= stage_limit)
  claim if succeeds { result.stage_count() == stages }
  claim if fails { chain.erlang never called }

  check_positive("the rate", rate)
  check_positive("the number of stages", Fraction(stages))
  check_size(Integer.from_int(stages), stage_limit)
  Wait { chain: chain.erlang(stages, rate) }
}

// Returns a wait that has exactly this mean and this spread, which is its standard deviation. It
// has the fewest stages that can: (mean / spread)^2, rounded up, or 2 if the spread is above the
// mean.
pub fn step(mean: Fraction, spread: Fraction, stage_limit: StageLimit = default_stage_limit) -> Wait
    fails Invalid | TooManyStages {
  spec variance = spread.value().times(spread.value())
  spec needed = fewest_stages(mean.value(), variance)

  claim succeeds == (mean.is_positive() and spread.is_positive() and needed <= stage_limit)
  claim if succeeds { result.stage_count() == needed }
  claim if succeeds {
    has_mean(result.chain, mean.value()) and has_variance(result.chain, variance)
  }

  claim if fails { chain.erlang never called }

  check_positive("the spread", spread)
  step_with_variance(mean, spread.mul(spread), stage_limit)
}

// The same as `step`, given the square of the spread.
pub fn step_with_variance(
  mean: Fraction,
  variance: Fraction,
  stage_limit: StageLimit = default_stage_limit,
) -> Wait fails Invalid | TooManyStages {
  spec needed = fewest_stages(mean.value(), variance.value())

  claim succeeds == (mean.is_positive() and variance.is_positive() and needed <= stage_limit)
  claim if succeeds { result.stage_count() == needed }
  claim if succeeds {
    has_mean(result.chain, mean.value()) and has_variance(result.chain, variance.value())
  }

  claim if fails { chain.erlang never called }

  check_positive("the mean", mean)
  check_positive("the variance", variance)
  Wait { chain: fit(mean, variance, stage_limit) }
}

// Returns the wait that begins in one of the `start` stages, whose chances have to add up to 1.
// Stages that can't be entered count toward the limit, and are then dropped.
pub fn network(
  start: [Branch],
  stages: [Stage],
  stage_limit: StageLimit = default_stage_limit,
) -> Wait fails Invalid | TooManyStages | Trapped {
  claim (fails TooManyStages { .. }) == (stages.size > stage_limit)
  claim if succeeds { result.stage_count() <= stages.size <= stage_limit }
  claim if stages.size > stage_limit { named.to_chain never called }
  claim if succeeds {
    any branch in start {
      branch.to == result.first_stage and branch.chance.is_positive()
    }
  }

  check_size(Integer.from_int(stages.size), stage_limit)
  built = named.to_chain(start, stages)
  first = start.first_where(branch => branch.chance.is_positive()) else panic("it has a start")
  Wait { chain: built, first_stage: first.to }
}

// Returns the wait for each of the parts in turn.
pub fn sequence(parts: [Wait], stage_limit: StageLimit = default_stage_limit) -> Wait
    fails Invalid | TooManyStages {
  spec needed = parts.sum(part => part.stage_count())

  claim succeeds == (parts.size > 0 and needed <= stage_limit)
  claim if succeeds { result.stage_count() == needed }
  claim if succeeds { result.first_stage == parts[0].first_stage }
  claim if fails { serial.sequence never called }

  // Its mean is exactly the sum of its parts' means.
  claim every means: List<Ratio> {
    if succeeds
        and means.size == parts.size
        and every i, part in parts { has_mean(part.chain, means[i]) } {
      has_mean(result.chain, sum(means))
    }
  }

  [first, ..] = parts else fail Invalid.nothing_to_combine
  check_size(Integer.from_int(parts.sum(part => part.stage_count())), stage_limit)
  Wait { chain: serial.sequence(chains_of(parts)), first_stage: first.first_stage }
}

// Returns the wait for an attempt that's repeated until it succeeds, with the `pause` between one
// attempt and the next. Whether an attempt fails doesn't depend on how long it took.
pub fn retry(
  attempt: Wait,
  failure_chance: Fraction,
  pause: Wait? = none,
  stage_limit: StageLimit = default_stage_limit,
) -> Wait fails Invalid | TooManyStages | Trapped {
  spec needed = attempt.stage_count() + (pause?.stage_count() else 0)

  claim succeeds
    == (0 <= failure_chance.numerator.value() < failure_chance.denominator.value()
      and needed <= stage_limit)
  claim if succeeds { result.stage_count() == needed }
  claim if succeeds { result.first_stage == attempt.first_stage }
  claim if fails { serial.retry never called }

  // It's trapped just if it always fails, and then so is the stage that the attempt begins in.
  claim (fails Trapped { .. }) == failure_chance.is_ratio(1, 1)
  claim if fails Trapped { stage } { stage == attempt.first_stage }

  check_chance(failure_chance)
  if failure_chance.compare(Fraction(1)) == 0 { fail Trapped { stage: attempt.first_stage } }
  check_size(Integer.from_int(attempt.stage_count() + (pause?.stage_count() else 0)), stage_limit)
  Wait {
    chain: serial.retry(attempt.chain, failure_chance, pause?.chain),
    first_stage: attempt.first_stage,
  }
}

// The same as `retry`, except that the wait also ends when the last of the `attempts` fails.
pub fn retry_up_to(
  attempts: Int,
  attempt: Wait,
  failure_chance: Fraction,
  pause: Wait? = none,
  stage_limit: StageLimit = default_stage_limit,
) -> Wait fails Invalid | TooManyStages {
  spec needed = attempts * attempt.stage_count() + (attempts - 1) * (pause?.stage_count() else 0)

  claim succeeds
    == (attempts >= 1
      and 0 <= failure_chance.numerator.value() <= failure_chance.denominator.value()
      and needed <= stage_limit)
  claim if succeeds { result.stage_count() == needed }
  claim if succeeds { result.first_stage == attempt.first_stage }
  claim if fails { serial.retry_up_to never called }

  check_positive("the number of attempts", Fraction(attempts))
  check_chance(failure_chance)
  check_size(stages_of_attempts(attempts, attempt.stage_count(), pause), stage_limit)
  Wait {
    chain: serial.retry_up_to(attempts, attempt.chain, failure_chance, pause?.chain),
    first_stage: attempt.first_stage,
  }
}

// The stages of this many attempts, with a pause between each and the next.
fn stages_of_attempts(attempts: Int, stages_each: Size, pause: Wait?) -> Integer {
  pauses = Integer.from_int(attempts - 1).mul_int(pause?.stage_count() else 0)
  Integer.from_int(attempts).mul_int(stages_each).add(pauses)
}

// Returns the wait for the first of the entrants to finish. Their numbers of stages multiply.
pub fn race(entrants: [Wait], stage_limit: StageLimit = default_stage_limit) -> Wait
    fails Invalid | TooManyStages {
  spec needed = stages_of_race(entrants)

  claim succeeds == (entrants.size > 0 and needed <= stage_limit)
  claim if succeeds { result.stage_count() == needed }
  claim if succeeds { result.first_stage == entrants[0].first_stage }
  claim if fails { concurrent.race never called }

  [first, ..] = entrants else fail Invalid.nothing_to_combine
  check_size(multiply(entrants.map(entrant => entrant.stage_count())), stage_limit)
  Wait { chain: concurrent.race(chains_of(entrants)), first_stage: first.first_stage }
}

spec fn stages_of_race(entrants: [Wait]) -> Int {
  product(entrants.map(entrant => entrant.stage_count()))
}

// Returns the wait for all of the parts, when they begin together. Their numbers of stages
// multiply, after 1 is added to each.
pub fn parallel(parts: [Wait], stage_limit: StageLimit = default_stage_limit) -> Wait
    fails Invalid | TooManyStages {
  spec needed = product(parts.map(part => part.stage_count() + 1)) - 1

  claim succeeds == (parts.size > 0 and needed <= stage_limit)
  claim if succeeds { result.stage_count() == needed }
  claim if succeeds { result.first_stage == parts[0].first_stage }
  claim if fails { concurrent.parallel never called }

  [first, ..] = parts else fail Invalid.nothing_to_combine
  check_size(multiply(parts.map(part => part.stage_count() + 1)).sub_int(1), stage_limit)
  Wait { chain: concurrent.parallel(chains_of(parts)), first_stage: first.first_stage }
}

// Returns each entrant's chance of winning their `race`, which has to fit the limit. There are no
// ties, so the chances add up to 1.
pub fn win_chances(
  entrants: [Wait],
  stage_limit: StageLimit = default_stage_limit,
) -> List<Fraction> fails Invalid | TooManyStages {
  claim succeeds == (entrants.size > 0 and stages_of_race(entrants) <= stage_limit)
  claim if succeeds { result.size == entrants.size }
  claim if fails { concurrent.race never called }

  concurrent.win_chances<Fraction>(chains_of(entrants), race(entrants, stage_limit).chain)
}

// The same as `win_chances`, in floats.
pub fn float_win_chances(
  entrants: [Wait],
  stage_limit: StageLimit = default_stage_limit,
) -> List<F64> fails Invalid | TooManyStages {
  claim succeeds == (entrants.size > 0 and stages_of_race(entrants) <= stage_limit)
  claim if succeeds { result.size == entrants.size }
  claim if fails { concurrent.race never called }

  chances = concurrent.win_chances<Wide>(chains_of(entrants), race(entrants, stage_limit).chain)

  // Rounding could take a near certainty above 1, and a share of the total can't be.
  whole = total(chances)
  chances.map(chance => chance.over(whole).to_float())
}

fn multiply(factors: [Int]) -> Integer {
  claim result.value() == product(factors)

  var found = Integer.from_int(1)
  for factor in factors { found = found.mul_int(factor) }

  found
}

fn chains_of(waits: [Wait]) -> List<read Chain> { waits.map(wait => wait.chain) }

pub fn Wait.stage_count(self) -> Size { @chain.size() }

pub fn Wait.mean(self) -> Fraction { @moments(1)[0] }

pub fn Wait.variance(self) -> Fraction {
  moments = @moments(2)
  moments[1].sub(moments[0].mul(moments[0]))
}

// Returns the means of the time, of its square, and so on up to the power `count`.
pub fn Wait.moments(self, count: Size) -> List<Fraction> {
  claim result.size == count

  solver.moments(Rates<Fraction>.of(@chain), count)
}

// The `float_` calls work in floats throughout. Use them on a large network with loops, where an
// exact answer can have thousands of digits and take minutes.
pub fn Wait.float_mean(self) -> F64 fails BeyondFloats { @float_moments(1)[0] }

pub fn Wait.float_variance(self) -> F64 fails BeyondFloats {
  // Few digits cancel here, since a variance is at least mean^2 over the number of stages.
  moments = solver.moments(Rates<Wide>.of(@chain), 2)
  checked_float(moments[1].minus(moments[0].times(moments[0])).to_float())
}

pub fn Wait.float_moments(self, count: Size) -> List<F64> fails BeyondFloats {
  solver.moments(Rates<Wide>.of(@chain), count).map(moment => checked_float(moment.to_float()))
}

// Returns the chance of finishing by the deadline.
pub fn Wait.chance_by(self, deadline: F64) -> F64 fails Invalid | BeyondFloats {
  @chances_by([deadline])[0]
}

// The same for several deadlines, in any order, which share their work.
pub fn Wait.chances_by(self, deadlines: [F64]) -> List<F64> fails Invalid | BeyondFloats {
  var curve = Curve.of_wait(@chain)
  deadlines.map(deadline => curve.at(deadline).finished)
}

// Returns the chance of missing the deadline. A tiny one keeps its digits, which
// `1.0 - chance_by(deadline)` would lose.
pub fn Wait.chance_after(self, deadline: F64) -> F64 fails Invalid | BeyondFloats {
  var curve = Curve.of_wait(@chain)
  curve.at(deadline).waiting
}

// Returns the time by which `percent` of such waits have finished, so 50.0 gives the median. It has
// to be at least 0 and below 100, since no time is certain to be enough. The time is right to one
// part in a million, and is refused where the curve is too level for that.
pub fn Wait.percentile(self, percent: F64) -> F64 fails Invalid | BeyondFloats {
  @percentiles([percent])[0]
}

// The same for several percentiles, in any order, which share their work. It's refused if any is.
pub fn Wait.percentiles(self, percents: [F64]) -> List<F64> fails Invalid | BeyondFloats {
  var curve = Curve.of_wait(@chain)
  percents.map(percent => curve.percentile(percent))
}

// Returns the chance of finishing within a `further` time, for a wait that's still running after
// the `elapsed` time.
pub fn Wait.chance_within(self, further: F64, elapsed: F64) -> F64 fails Invalid | BeyondFloats {
  spec is_valid = elapsed.is_finite() and elapsed >= 0.0 and not further.is_nan()

  claim (fails Invalid(_)) == not is_valid
  claim if is_valid and further <= 0.0 { succeeds and result == 0.0 }
  claim if is_valid and further == F64.infinity() { succeeds and result == 1.0 }

  var curve = Curve.of_time_left(@chain, elapsed)
  curve.at(further).finished
}

// Returns the further time within which `percent` of the runs finish, of those that are still going
// after the `elapsed` time. So 50.0 gives the median time left.
pub fn Wait.percentile_left(self, percent: F64, elapsed: F64) -> F64 fails Invalid | BeyondFloats {
  spec is_valid = elapsed.is_finite() and elapsed >= 0.0 and 0.0 <= percent < 100.0

  claim (fails Invalid(_)) == not is_valid
  claim if is_valid and percent == 0.0 { succeeds and result == 0.0 }

  var curve = Curve.of_time_left(@chain, elapsed)
  curve.percentile(percent)
}

// Something that takes a random time, and then ends in success or in failure.
pub type Task {
  fallible: Fallible,

  // A stage that it can begin in. No way of building a task makes an outcome possible from only
  // some of its starts, so the runs of either outcome can begin there too.
  first_stage: Text,
}

// Returns a task that lasts as long as the wait, and fails with a chance that doesn't depend on how
// long that was.
pub fn task(wait: Wait, failure_chance: Fraction) -> Task fails Invalid {
  claim succeeds == (0 <= failure_chance.numerator.value() <= failure_chance.denominator.value())
  claim if succeeds { result.stage_count() == wait.stage_count() }
  claim if succeeds { identical(result.duration(), wait) }

  check_chance(failure_chance)
  Task { fallible: fallible.with_chance(wait.chain, failure_chance), first_stage: wait.first_stage }
}

// Returns a task that begins together with a timer. If the timer ends first, it fails at that
// moment, and otherwise it ends as the `work` does. Their numbers of stages multiply.
pub fn with_timeout(work: Task, timer: Wait, stage_limit: StageLimit = default_stage_limit) -> Task
    fails TooManyStages {
  spec needed = work.stage_count() * timer.stage_count()

  claim succeeds == (needed <= stage_limit)
  claim if succeeds { result.stage_count() == needed }
  claim if succeeds { result.first_stage == work.first_stage }
  claim if fails { fallible.with_timeout never called }

  check_size(Integer.from_int(work.stage_count()).mul_int(timer.stage_count()), stage_limit)
  Task {
    fallible: fallible.with_timeout(work.fallible, timer.chain),
    first_stage: work.first_stage,
  }
}

// Returns a task that runs the parts one by one. It fails as soon as one does, and succeeds if they
// all do.
pub fn in_order(parts: [Task], stage_limit: StageLimit = default_stage_limit) -> Task
    fails Invalid | TooManyStages {
  spec needed = parts.sum(part => part.stage_count())

  claim succeeds == (parts.size > 0 and needed <= stage_limit)
  claim if succeeds { result.stage_count() == needed }
  claim if succeeds { result.first_stage == parts[0].first_stage }
  claim if fails { fallible.in_turn never called }

  in_turn(parts, :success, stage_limit)
}

// Returns a task that tries the choices one by one. It succeeds as soon as one does, and fails if
// they all do.
pub fn with_fallbacks(choices: [Task], stage_limit: StageLimit = default_stage_limit) -> Task
    fails Invalid | TooManyStages {
  spec needed = choices.sum(choice => choice.stage_count())

  claim succeeds == (choices.size > 0 and needed <= stage_limit)
  claim if succeeds { result.stage_count() == needed }
  claim if succeeds { result.first_stage == choices[0].first_stage }
  claim if fails { fallible.in_turn never called }

  in_turn(choices, :failure, stage_limit)
}

fn in_turn(parts: [Task], goes_on: Outcome, stage_limit: StageLimit) -> Task {
  [first, ..] = parts else fail Invalid.nothing_to_combine
  check_size(Integer.from_int(parts.sum(part => part.stage_count())), stage_limit)
  Task {
    fallible: fallible.in_turn(parts.map(part => part.fallible), goes_on),
    first_stage: first.first_stage,
  }
}

// Returns a task that makes attempts until one succeeds, with the `pause` between one and the next.
// Each starts afresh, with its timers.
pub fn repeat(
  attempt: Task,
  pause: Wait? = none,
  stage_limit: StageLimit = default_stage_limit,
) -> Task fails TooManyStages | Trapped {
  spec needed = attempt.stage_count() + (pause?.stage_count() else 0)

  claim if attempt.fallible.can_end_in(:success) returns can_succeed {
    succeeds == (can_succeed and needed <= stage_limit)
      and (fails Trapped { .. }) == not can_succeed
  }

  claim if succeeds { result.stage_count() == needed <= stage_limit }
  claim if succeeds { result.first_stage == attempt.first_stage }
  claim if fails { fallible.repeat never called }
  claim if fails Trapped { stage } { stage == attempt.first_stage }

  if not attempt.fallible.can_end_in(:success) { fail Trapped { stage: attempt.first_stage } }
  check_size(Integer.from_int(attempt.stage_count() + (pause?.stage_count() else 0)), stage_limit)
  Task {
    fallible: fallible.repeat(attempt.fallible, pause?.chain),
    first_stage: attempt.first_stage,
  }
}

// The same as `repeat`, except that the whole fails as soon as the last of the `attempts` does.
pub fn repeat_up_to(
  attempts: Int,
  attempt: Task,
  pause: Wait? = none,
  stage_limit: StageLimit = default_stage_limit,
) -> Task fails Invalid | TooManyStages {
  spec needed = attempts * attempt.stage_count() + (attempts - 1) * (pause?.stage_count() else 0)

  claim succeeds == (attempts >= 1 and needed <= stage_limit)
  claim if succeeds { result.stage_count() == needed }
  claim if succeeds { result.first_stage == attempt.first_stage }
  claim if fails { fallible.repeat_up_to never called }

  check_positive("the number of attempts", Fraction(attempts))
  check_size(stages_of_attempts(attempts, attempt.stage_count(), pause), stage_limit)
  Task {
    fallible: fallible.repeat_up_to(attempts, attempt.fallible, pause?.chain),
    first_stage: attempt.first_stage,
  }
}

pub fn Task.stage_count(self) -> Size { @fallible.size() }

// Returns the wait for the task to end, whichever way it does.
pub fn Task.duration(self) -> Wait {
  claim result.stage_count() == @stage_count()

  Wait { chain: @fallible.chain, first_stage: @first_stage }
}

// Returns the wait for just the runs that have this outcome, which has to have some chance. It's
// built exactly, so on a large task with loops it takes as long as an exact answer does.
pub fn Task.duration_given(self, outcome: Outcome) -> Wait fails Invalid {
  claim if @fallible.can_end_in(outcome) returns is_possible { succeeds == is_possible }
  claim if succeeds { result.stage_count() <= @stage_count() }

  if not @fallible.can_end_in(outcome) {
    fail :not_positive("the chance of {outcome.name}", Fraction(0))
  }

  Wait { chain: given.duration_given(@fallible, outcome), first_stage: @first_stage }
}

// Returns the chance of ending in `:success`, or in `:failure`.
pub fn Task.chance(self, outcome: Outcome) -> Fraction { @fallible.exact_chances().of(outcome) }

// The same as `chance`, in floats. A tiny one keeps its digits.
pub fn Task.float_chance(self, outcome: Outcome) -> F64 {
  @fallible.float_chances().of(outcome).to_float()
}

// Returns the chance of having ended with this outcome by the deadline.
pub fn Task.chance_by(self, outcome: Outcome, deadline: F64) -> F64 fails Invalid | BeyondFloats {
  @chances_by(outcome, [deadline])[0]
}

// The same for several deadlines, in any order, which share their work.
pub fn Task.chances_by(self, outcome: Outcome, deadlines: [F64]) -> List<F64>
    fails Invalid | BeyondFloats {
  var curve = Curve.of_task(@fallible)
  deadlines.map(deadline => {
    chances = curve.at(deadline)
    match outcome {
      :success => chances.finished
      :failure => chances.failed
    }
  })
}

// Every task succeeds or fails.
pub proof fn Task.has_an_outcome(self) {
  claim if @chance(:success) returns success {
    if @chance(:failure) returns failure { failure.value().plus(success.value()) == ratio.whole(1) }
  }
}
