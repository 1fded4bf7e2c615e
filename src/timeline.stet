// The chance of having finished, as time goes on. That's the chance after each number of ticks,
// weighted by how likely that number is. A Timeline keeps its work for the next question.

import ./ladder { Ladder, longest_climb }
import ./pace { Pace }
import ./poisson
import ./problem { BeyondFloats, checked_float }
import ./ticker { Chances, Ticker }
import ./wide { Wide }

// This keeps well clear of the chances that are dropped as negligible, which could move a
// percentile.
const least_percent = 1e-200

// A percentile is within this share of the true time, or else it's refused.
const percentile_error = 1e-6

// Rounding is taken to move a chance by no more than these shares of it: one to begin with, and one
// for each tick that's taken singly. A ladder's rounding doesn't grow with its ticks.
const least_rounding = 1e-12
const rounding_per_tick = 1e-15

// A percent such as 99.999 is off by up to this much as a float. That counts as rounding too, up to
// a share of the chance that only a level curve could notice.
const percent_rounding = 1e-14
const most_percent_rounding = 1e-8

// If the chance of still running is at least this, those dropped chances can't change a time left.
const least_waiting = 1e-15

pub type Timeline {
  ticker: Ticker,
  history: List<Chances>,  // The chances after 0 ticks, after 1, and so on.
  state: List<F64>,        // The state after the last of those.
  scratch: List<F64>,
  ladder: Ladder,
  rounded_ticks: F64,  // About how many ticks' rounding there is in the start.
}

pub fn Timeline.new(pace: Pace) -> Timeline { Timeline.of_ticker(Ticker(pace), Ladder(), 0.0) }

// Returns the timeline that has the same moves and another start. The ladder's rungs don't depend
// on the start, so they're kept.
pub fn Timeline.with_start(take self, start: [Wide], rounded_ticks: F64) -> Timeline {
  @ticker.set_start(start)
  Timeline.of_ticker(take @ticker, take @ladder, rounded_ticks)
}

fn Timeline.of_ticker(take ticker: Ticker, take ladder: Ladder, rounded_ticks: F64) -> Timeline {
  Timeline {
    history: [ticker.chances(ticker.start)],
    state: ticker.start,
    scratch: ticker.start,
    ticker,
    ladder,
    rounded_ticks,
  }
}

// Returns the state at a time that's worth a ladder, or none if too few runs last that long for
// floats to be sure of their stages.
pub fn Timeline.state_at(edit self, time: F64) -> List<F64>? {
  mean = time * @ticker.rate
  if mean > longest_climb or @after_ticks(mean).waiting < least_waiting { return none }
  @ladder.climb_for(@ticker, mean)
}

pub fn Timeline.at(edit self, time: F64) -> Chances {
  proved require 0.0 < time <= F64.max_value()

  @after_ticks(time * @ticker.rate)
}

// Returns the time by which the chance of having finished is `percent` in 100.
pub fn Timeline.percentile(edit self, percent: F64) -> F64 {
  proved require 0.0 < percent < 100.0

  if percent < least_percent { fail BeyondFloats {} }

  mean = @ticks_to_reach(percent)
  if @is_level_at(mean, percent) { fail BeyondFloats {} }
  checked_float(mean / @ticker.rate)
}

// Returns how many ticks are expected by the time that the chance reaches the percent.
fn Timeline.ticks_to_reach(edit self, percent: F64) -> F64 {
  // The steps are small, since each tick that's past the answer is wasted work.
  var early = 0.0, late = 1.0
  while @excess(late, percent) < 0.0 { (early, late) = (late, late * 1.25) }

  // Positive floats are in the order of their bits, so this finds an answer of any size.
  var low = early.bits(), high = late.bits()
  while high - low > 1 {
    middle = low + (high - low) / 2
    if @excess(F64.from_bits(middle), percent) >= 0.0 { high = middle } else { low = middle }
  }

  F64.from_bits(high)
}

// Whether the curve is so level here that it may be rounding that crossed the percent. The true
// time is only sure to lie between two that are on either side of the percent by more than
// rounding.
fn Timeline.is_level_at(edit self, mean: F64, percent: F64) -> Bool {
  rounding = @rounding_at(mean, percent)
  @excess(mean / (1.0 + percentile_error), percent) >= -rounding
    or @excess(mean * (1.0 + percentile_error), percent) <= rounding
}

// Returns how far rounding may have moved the `excess`.
fn Timeline.rounding_at(self, mean: F64, percent: F64) -> F64 {
  least_rounding
    + rounding_per_tick * (@rounded_ticks + min(mean, F64(@history.size)))
    + min(percent_rounding / (100.0 - percent), most_percent_rounding)
}

// Returns how far past the percent the wait is when `mean` ticks are expected, which is below 0 if
// it falls short. That's a share of the smaller of the two chances, since that has more digits.
fn Timeline.excess(edit self, mean: F64, percent: F64) -> F64 {
  chances = @after_ticks(mean)
  if percent <= 50.0 {
    chances.finished / (percent / 100.0) - 1.0
  } else {
    1.0 - chances.waiting / ((100.0 - percent) / 100.0)
  }
}

// Returns the chances at the time when `mean` ticks are expected.
fn Timeline.after_ticks(edit self, mean: F64) -> Chances {
  // Even a distant deadline begins tick by tick, since the wait may be over long before it.
  while F64(@history.size) <= poisson.fewest(mean) {
    if @is_over() { return @latest() }
    if @has_ticked_enough() { return @ladder.after_ticks(@ticker, mean) }
    @extend()
  }

  counts = poisson.counts(mean)
  while @history.size < counts.first + counts.chances.size and not @is_over() { @extend() }

  var finished = 0.0, failed = 0.0, waiting = 0.0
  for i, chance in counts.chances {
    // The history only stops short once the wait is over.
    chances = @history.get(counts.first + i) else @latest()
    finished += chance * chances.finished
    failed += chance * chances.failed
    waiting += chance * chances.waiting
  }

  Chances.in_proportion(finished, failed, waiting)
}

// Whether the ticks so far have cost about as much as a ladder does, which is the cube of the
// number of stages. Changing over then takes at most about twice the time of the better way.
fn Timeline.has_ticked_enough(self) -> Bool {
  F64(@history.size) * F64(@ticker.tick_cost()) >= 2.0 * F64(@state.size).powi(3)
}

fn Timeline.latest(self) -> Chances { @history[@history.size - 1] }

fn Timeline.is_over(self) -> Bool { @latest().waiting == 0.0 }

fn Timeline.extend(edit self) {
  @ticker.tick(@state, edit @scratch)
  swap(edit @state, edit @scratch)
  @history.push(@ticker.chances(@state))
}
