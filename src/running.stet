// Which stage a wait is in, if it's still running after some time. Stages have no memory, so the
// time left is the same wait, begun with those chances.

import ./arithmetic { Arithmetic, shares_of }
import ./chain { Chain }
import ./rates { Rates, Term }
import ./wide { Wide }
import ./wide_ladder
import ./wide_ticker { WideTicker }

// Returns the wait that's left after the `elapsed` time, for the runs that last that long.
pub fn rest_of(chain: Chain, elapsed: F64) -> Rates<Wide> {
  require 0.0 < elapsed <= F64.max_value()

  rates = Rates<Wide>.of(chain)
  ticker = WideTicker(rates)
  start =
    chain.start.map(entry => Term { stage: entry.stage, value: Wide.from_fraction(entry.chance) })

  mean = ticker.ticks_in(elapsed)
  state = if mean.to_float() <= ticker.ticks_worth_taking() {
    ticker.advance(start, mean)
  } else {
    wide_ladder.advance(ticker, start, mean)
  }

  Rates { ..rates, start: shares_of(state[..chain.size()]) }
}
