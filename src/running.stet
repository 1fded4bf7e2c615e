// The time left for a wait that's still running. Stages have no memory, so it's the same wait,
// begun with the chances of the stages that it may be in by now.

import ./arithmetic { shares_of }
import ./chain { Chain }
import ./pace { Pace }
import ./rates { Term }
import ./slowest { steady_state_of_slowest }
import ./timeline { Timeline }
import ./wide { Wide }
import ./wide_ladder
import ./wide_ticker { WideTicker }

// Returns the timeline from the `elapsed` time on, for just the runs that last that long.
pub fn time_left(chain: Chain, elapsed: F64) -> Timeline {
  require 0.0 <= elapsed <= F64.max_value()

  pace = Pace.of_wait(chain)
  var timeline = Timeline(pace)
  if elapsed == 0.0 { return timeline }

  stage_count = pace.stage_count()
  progress = progress_at(elapsed, WideTicker(pace), edit timeline)
  timeline.with_start(shares_of(progress.state[..stage_count]), progress.rounded_ticks)
}

// Where the runs have got to.
data Progress {
  state: List<Wide>,   // It begins with the stages' chances, in proportion.
  rounded_ticks: F64,  // How many ticks' rounding a percentile has to allow for.
}

// Tries the ways to find the state at a time, from the cheapest to the dearest.
fn progress_at(time: F64, ticker: WideTicker, edit timeline: Timeline) -> Progress {
  (start, mean) = (start_of(ticker.pace), ticker.ticks_in(time))
  (needed, affordable) = (ticker.ticks_needed(mean), ticker.ticks_worth_taking())

  // A steady state ends at a constant rate, so it has no level stretch for rounding to move.
  tick_budget = min(needed, affordable) / 4.0
  if steady_state(ticker, start, mean, tick_budget) is some(state) {
    return Progress { state, rounded_ticks: 0.0 }
  }

  if needed <= affordable {
    return Progress { state: ticker.advance(start, mean), rounded_ticks: needed }
  }

  // The timeline's ladder is the quicker one, and its rungs serve again for the time left.
  state = if timeline.state_at(time) is some(chances) {
    chances.map(chance => Wide.from_float(chance))
  } else {
    wide_ladder.advance(ticker, start, mean)
  }

  Progress { state, rounded_ticks: affordable }
}

// Returns just the stages that a run can begin in.
fn start_of(pace: Pace) -> List<Term<Wide>> {
  List
    .filled_by(pace.stage_count(), stage => Term { stage, value: pace.start[stage] })
    .filter(entry => entry.value != Wide.whole(0))
}

// Looks for an earlier time after which nothing changes, as when one slowest stage or loop has held
// up every run that's left. If there's none, that has added about a third to the work.
fn steady_state(
  ticker: WideTicker,
  start: [Term<Wide>],
  mean: Wide,
  tick_budget: F64,
) -> List<Wide>? {
  if steady_state_of_slowest(ticker.pace, start, mean, tick_budget) is some(steady) {
    return steady
  }

  var earlier = Wide.whole(ticker.stage_count())
  while ticker.ticks_needed(earlier) <= tick_budget {
    state = ticker.advance(start, earlier)
    if ticker.is_steady(state) { return state }
    earlier = earlier.times(Wide.whole(4))
  }

  none
}
