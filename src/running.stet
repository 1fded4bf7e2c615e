// Which stage a wait is in, if it's still running after some time. Stages have no memory, so the
// time left is the same wait, begun with those chances.

import ./arithmetic { Arithmetic, total }
import ./chain { Chain }
import ./rates { Rates, Term }
import ./wide { Wide }
import ./wide_ticker { WideTicker }

// Returns the wait that's left after the `elapsed` time, for the runs that last that long.
pub fn rest_of(chain: Chain, elapsed: F64) -> Rates<Wide> {
  require 0.0 < elapsed <= F64.max_value()

  rates = Rates<Wide>.of(chain)
  ticker = WideTicker(rates)
  start =
    chain.start.map(entry => Term { stage: entry.stage, value: Wide.from_fraction(entry.chance) })

  state = ticker.advance(start, ticker.ticks_in(elapsed))
  Rates { ..rates, start: shares_of(state[..chain.size()]) }
}

fn shares_of(chances: [Wide]) -> List<Wide> {
  whole = total(chances)
  chances.map(chance => chance.over(whole))
}
