// Turns a chain into one that only moves at the ticks of a single random clock (uniformization).
// The clock runs as fast as the fastest stage, and a slower stage sits most ticks out.
//
// A *state* has the chance of being in each stage, and then the chance of having finished. A
// task has two ends: it only counts as finished if it has succeeded, and the chance of having
// failed comes last.

import math

import ./pace { Pace }
import ./poisson { negligible }
import ./wide { Wide }

// They add up to 1. All are kept, so that each has all of its digits when it's tiny.
pub data Chances { finished: F64, failed: F64 = 0.0, waiting: F64 }

// Scales away the drift that rounding has caused, which keeps each chance from 0 to 1.
pub fn Chances.in_proportion(finished: F64, failed: F64, waiting: F64) -> Chances {
  sum = finished + failed + waiting
  Chances { finished: finished / sum, failed: failed / sum, waiting: waiting / sum }
}

// A chance that's too small for a float can add up to one that isn't, over many ticks. So where
// that could happen, chances are stored times this power of two, which is about 2e90.
const boost_bits = 300
pub const boost = (1.0).ldexp(boost_bits)

data Inflow { from: u32, boosted_chance: F64 }

pub type Ticker {
  pub readonly rate: F64,  // Ticks in a unit of time.
  pub readonly start: List<F64>,
  pub readonly stage_count: Size,
  leaving: List<F64>,     // Each stage's chance of being left at a tick.
  inflows: List<Inflow>,  // The moves into each stage in turn.
  inflow_ends: List<Size>,
}

pub fn Ticker.new(pace: Pace) -> Ticker {
  var inflows = List<Inflow>(), inflow_ends = List<Size>()
  for arrivals in pace.arrivals {
    for arrival in arrivals {
      inflows.push(Inflow {
        from: u32(arrival.stage),
        boosted_chance: arrival.value.to_float(shift: boost_bits),
      })
    }

    inflow_ends.push(inflows.size)
  }

  Ticker {
    rate: pace.rate,
    start: state_of(pace.start, pace.state_size()),
    stage_count: pace.stage_count(),
    leaving: pace.leaving,
    inflows,
    inflow_ends,
  }
}

// Keeps the moves, and begins with these chances of the stages.
pub fn Ticker.set_start(edit self, start: [Wide]) { @start = state_of(start, @start.size) }

// Returns the state with these chances of the stages, in which no run has ended.
fn state_of(chances: [Wide], size: Size) -> List<F64> {
  var state = chances.map(chance => chance.to_float())
  state.grow_to(size, 0.0)
  state
}

pub fn Ticker.chances(self, state: [F64]) -> Chances {
  ends = state[@stage_count..]
  Chances.in_proportion(ends[0], ends[1..].sum(), math.sum(state[..@stage_count]))
}

// Sets `after` to the state one tick on from `before`.
pub fn Ticker.tick(self, before: [F64], edit after: [F64]) {
  var begin = 0
  for stage, end in @inflow_ends {
    var arriving = 0.0
    for inflow in @inflows[begin..end] { arriving += before[inflow.from] * inflow.boosted_chance }

    // Multiplying by a stored 1 - leaving would repeat one rounding error at every tick.
    chance = before[stage] - before[stage] * @leaving[stage] + arriving / boost
    after[stage] = if chance < negligible { 0.0 } else { chance }
    begin = end
  }
}

// Returns the state after the time in which `mean` ticks are expected, which is at most 1.
pub fn Ticker.advance(self, from: [F64], mean: F64) -> List<F64> {
  require 0.0 <= mean <= 1.0

  var state = copy from, scratch = copy from, mixed = List.filled(from.size, 0.0)
  for weight in poisson.counts(mean).chances {
    for i, chance in state { mixed[i] += weight * chance }
    @tick(state, edit scratch)
    swap(edit state, edit scratch)
  }

  mixed
}

// Roughly how many multiplications a tick takes.
pub fn Ticker.tick_cost(self) -> Int { @inflows.size + @leaving.size }
