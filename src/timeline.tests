import ./chain { erlang }
import ./concurrent { parallel }
import ./fraction { Fraction }
import ./serial { retry }

type Small = Int where 1 <= it <= 4

test "the ladder agrees with going tick by tick" (stages: Small, rate: Small, tenths: u8) {
  looping = retry(erlang(stages, Fraction(rate)), Fraction(2, 3), none)
  straight = erlang(2, Fraction(1, 3))
  var timeline = Timeline(Pace.of_wait(parallel([looping, straight]))), ladder = Ladder()

  // So few ticks are always taken one by one.
  mean = F64(tenths) * 1.1
  ticked = timeline.after_ticks(mean)
  expect timeline.ladder == Ladder()

  climbed = ladder.after_ticks(timeline.ticker, mean)
  expect climbed.finished.is_near(ticked.finished, ticked.finished * 1e-12)
  expect climbed.waiting.is_near(ticked.waiting, ticked.waiting * 1e-12)
}
