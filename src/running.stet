// The time left for a wait that's still running. Stages have no memory, so it's the same wait,
// begun with the chances of the stages that it may be in by now.

import ./arithmetic { shares_of }
import ./chain { Chain }
import ./rates { Rates, Term }
import ./timeline { Timeline }
import ./wide { Wide }
import ./wide_ladder
import ./wide_ticker { WideTicker }

// Returns the timeline from the `elapsed` time on, for just the runs that last that long.
pub fn time_left(chain: Chain, elapsed: F64) -> Timeline {
  require 0.0 <= elapsed <= F64.max_value()

  var timeline = Timeline(chain)
  if elapsed == 0.0 { return timeline }

  rates = Rates<Wide>.of(chain)
  ticker = WideTicker(rates)
  mean = ticker.ticks_in(elapsed)
  start =
    chain.start.map(entry => Term { stage: entry.stage, value: Wide.from_fraction(entry.chance) })

  // A wide ladder is several times slower than the timeline's own, so it's the last resort.
  state = if ticker.ticks_needed(mean) <= ticker.ticks_worth_taking() {
    ticker.advance(start, mean)
  } else if timeline.state_at(elapsed) is some(chances) {
    chances.map(chance => Wide.from_float(chance))
  } else {
    wide_ladder.advance(ticker, start, mean)
  }

  timeline.restart(Rates { ..rates, start: shares_of(state[..chain.size()]) })
  timeline
}
