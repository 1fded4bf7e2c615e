import ./chain { erlang }
import ./concurrent { parallel }
import ./fraction { Fraction }
import ./pace { Pace }
import ./serial { retry }

type Small = Int where 1 <= it <= 4

test "the ladder agrees with going tick by tick, even on chances too small for a float" (
  stages: Small,
  rate: Small,
  time: u8,
) {
  looping = retry(erlang(stages, Fraction(rate)), Fraction(2, 3), none)
  ticker = WideTicker(Pace.of_wait(parallel([looping, erlang(2, Fraction(5))])))
  start: List<Term<Wide>> = [Term { stage: 0, value: Wide.whole(1) }]
  mean = ticker.ticks_in(F64(time) * 1.1 + 0.01)

  stage_count = ticker.stage_count()
  climbed = shares_of(advance(ticker, start, mean)[..stage_count])
  for stage, ticked in shares_of(ticker.advance(start, mean)[..stage_count]) {
    expect climbed[stage].over(ticked).to_float().is_near(1.0, 1e-11)
  }
}
