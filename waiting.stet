// Random waiting times, made of stages that each end at a constant rate.

pub module

import big { Integer }

import ./src/chain { Chain }
import ./src/fit { fit }
import ./src/fraction
import ./src/named
import ./src/problem { check_positive, check_size }
import ./src/rates
import ./src/solver

pub type Fraction = fraction.Fraction
pub type Branch = named.Branch
pub type Stage = named.Stage
pub type Invalid = problem.Invalid
pub type TooManyStages = problem.TooManyStages
pub type Trapped = problem.Trapped

// The most stages that a call may build. The upper end is what the `graph` package can search.
pub type StageLimit = Int where 1 <= it < 1 << 30

pub const default_stage_limit = 10_000

// A random length of time, which always comes to an end: a phase-type distribution. The unit of
// time is whichever one its rates were given in.
pub type Wait { chain: Chain }

// Returns a single stage, whose mean is 1 / rate.
pub fn exponential(rate: Fraction) -> Wait fails Invalid {
  check_positive("the rate", rate)
  Wait { chain: chain.erlang(1, rate) }
}

// Returns `stages` stages in a row, which all end at the same rate.
pub fn erlang(stages: Int, rate: Fraction, stage_limit: StageLimit = default_stage_limit) -> Wait
    fails Invalid | TooManyStages {
  claim succeeds == (rate.is_positive() and 1 <= stages <= stage_limit)
  claim if succeeds { result.stage_count() == stages }

  check_positive("the rate", rate)
  check_positive("the number of stages", Fraction(stages))
  check_size(Integer.from_int(stages), stage_limit)
  Wait { chain: chain.erlang(stages, rate) }
}

// Returns a wait that has exactly this mean and this spread, which is its standard deviation. It
// has the fewest stages that can: (mean / spread)^2, rounded up, or 2 if the spread is above the
// mean.
pub fn step(mean: Fraction, spread: Fraction, stage_limit: StageLimit = default_stage_limit) -> Wait
    fails Invalid | TooManyStages {
  claim if succeeds { result.stage_count() <= stage_limit }

  check_positive("the spread", spread)
  step_with_variance(mean, spread.mul(spread), stage_limit)
}

// The same as `step`, given the square of the spread.
pub fn step_with_variance(
  mean: Fraction,
  variance: Fraction,
  stage_limit: StageLimit = default_stage_limit,
) -> Wait fails Invalid | TooManyStages {
  claim if succeeds { result.stage_count() <= stage_limit }

  check_positive("the mean", mean)
  check_positive("the variance", variance)
  Wait { chain: fit(mean, variance, stage_limit) }
}

// Returns the wait that begins in one of the `start` stages, whose chances have to add up to 1.
// Stages that can't be entered count toward the limit, and are then dropped.
pub fn network(
  start: [Branch],
  stages: [Stage],
  stage_limit: StageLimit = default_stage_limit,
) -> Wait fails Invalid | TooManyStages | Trapped {
  claim if succeeds { result.stage_count() <= stage_limit }

  check_size(Integer.from_int(stages.size), stage_limit)
  Wait { chain: named.to_chain(start, stages) }
}

pub fn Wait.stage_count(self) -> Size { @chain.size() }

pub fn Wait.mean(self) -> Fraction { @moments(1)[0] }

pub fn Wait.variance(self) -> Fraction {
  moments = @moments(2)
  moments[1].sub(moments[0].mul(moments[0]))
}

// Returns the means of the time, of its square, and so on up to the power `count`.
pub fn Wait.moments(self, count: Size) -> List<Fraction> {
  claim result.size == count

  solver.moments(rates.exact(@chain), count)
}
