import ./arithmetic { shares_of }
import ./chain { Chain, erlang }
import ./concurrent { parallel }
import ./fraction { Fraction }
import ./serial { retry, sequence }
import ./wide_ladder
import ./wide_ticker { WideTicker }

type Small = Int where 1 <= it <= 4
type Tenths = Int where 0 <= it <= 9
type Slowness = Int where 1 <= it <= 40
type Layout = slow_first | slow_last | beside | in_loop

fn Layout.of(self, slow: Chain, other: Chain) -> Chain {
  match self {
    :slow_first => sequence([slow, other])
    :slow_last => sequence([other, slow])
    :beside => parallel([slow, other])
    :in_loop => retry(other, Fraction(1, 3), slow)
  }
}

// The stages' shares of the runs, in the steady state and as a ladder finds them.
fn both_ways(chain: Chain, mean: F64) -> (List<Wide>, List<Wide>)? {
  ticker = WideTicker(Pace.of_wait(chain))
  start =
    chain.start.map(entry => Term { stage: entry.stage, value: Wide.from_fraction(entry.chance) })
  steady = try steady_state_of_slowest(ticker.pace, start, Wide.from_float(mean), tick_budget: 1e9)
  climbed = wide_ladder.advance(ticker, start, Wide.from_float(mean))
  (shares_of(steady), shares_of(climbed[..chain.size()]))
}

// The other part may be a loop that outlasts the slow stage, or be tied with it.
test "a state that's called steady is the one that a ladder finds, from the first time that it is" (
  layout: Layout,
  stages: Small,
  failure: Tenths,
  slowness: Slowness,
) {
  other = retry(erlang(stages, Fraction(2)), Fraction(failure, 10), none)
  chain = layout.of(erlang(1, Fraction(4, slowness)), other)
  for power in 0..60 {
    (steady, climbed) = both_ways(chain, (1.3).powi(power)) else continue
    for stage, share in steady {
      expect share.to_float().is_near(climbed[stage].to_float(), 1e-16 + share.to_float() * 1e-12)
    }

    break
  }
}

test "a slowest stage is steady once the others have had time to empty, unless it's in a loop or tied" {
  (slow, row) = (erlang(1, Fraction(1, 1_000)), erlang(100, Fraction(1)))
  for layout in [Layout.slow_first, :slow_last, :beside] {
    expect both_ways(layout.of(slow, row), 150.0) is none
  }

  expect both_ways(Layout.slow_last.of(slow, row), 400.0) is not none
  expect both_ways(Layout.in_loop.of(slow, row), 1e9) is none
  expect both_ways(sequence([slow, row, slow]), 1e9) is none
}
