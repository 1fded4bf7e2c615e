// The time left for a wait that's still running. Stages have no memory, so it's the same wait,
// begun with the chances of the stages that it may be in by now.

import ./arithmetic { shares_of }
import ./chain { Chain }
import ./pace { worth_ticking }
import ./rates { Rates, Term }
import ./slowest { steady_state_of_slowest }
import ./timeline { Timeline }
import ./wide { Wide }
import ./wide_ladder
import ./wide_ticker { WideTicker }

// Returns the timeline from the `elapsed` time on, for just the runs that last that long.
pub fn time_left(chain: Chain, elapsed: F64) -> Timeline {
  require 0.0 <= elapsed <= F64.max_value()

  var timeline = Timeline(chain)
  if elapsed == 0.0 { return timeline }

  rates = worth_ticking(Rates.of(chain), chain, ends: 1)
  ticker = WideTicker(rates)
  mean = ticker.ticks_in(elapsed)
  start = List
    .filled_by(rates.start.size, stage => Term { stage, value: rates.start[stage] })
    .filter(entry => entry.value != Wide.whole(0))

  // These ways go from the cheapest to the dearest.
  var ticks = min(ticker.ticks_needed(mean), ticker.ticks_worth_taking())
  state = if steady_state(ticker, start, mean, tick_budget: ticks / 4.0) is some(steady) {
    // It ends at a constant rate, so it has no level stretch for rounding to move.
    ticks = 0.0
    steady
  } else if ticker.ticks_needed(mean) <= ticker.ticks_worth_taking() {
    ticker.advance(start, mean)
  } else if timeline.state_at(elapsed) is some(chances) {
    chances.map(chance => Wide.from_float(chance))
  } else {
    wide_ladder.advance(ticker, start, mean)
  }

  timeline.restart(Rates { ..rates, start: shares_of(state[..ticker.stage_count()]) }, ticks)
  timeline
}

// Looks for an earlier time after which nothing changes, as when one slowest stage or loop has held
// up every run that's left. If there's none, that has added about a third to the work.
fn steady_state(
  ticker: WideTicker,
  start: [Term<Wide>],
  mean: Wide,
  tick_budget: F64,
) -> List<Wide>? {
  if steady_state_of_slowest(ticker.pace, start, mean, tick_budget) is some(steady) {
    return steady
  }

  var earlier = Wide.whole(ticker.stage_count())
  while ticker.ticks_needed(earlier) <= tick_budget {
    state = ticker.advance(start, earlier)
    if ticker.is_steady(state) { return state }
    earlier = earlier.times(Wide.whole(4))
  }

  none
}
