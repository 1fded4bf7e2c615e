// Percentiles on a stretch where the curve is level, or nearly so. A narrow step that's retried has
// one between each attempt and the next.
import math
import waiting {
  BeyondFloats, Branch, Fraction, Invalid, Stage, Wait, erlang, network, retry, retry_up_to,
  sequence,
}

import ./helpers { agree, float, poisson_chance, power_of_ten }

fn retried(spread: Int, failure: Fraction) -> Wait {
  retry(waiting.step(Fraction(100), Fraction(spread)), failure)
}

fn expect_right_or_refused(wait: Wait, percent: F64, expected: F64) {
  found = wait.percentile(percent) catch BeyondFloats(_) { return }
  expect agree(found, expected, 6)
}

test "a percentile on a level stretch is right or refused" {
  set_time_limit(120s)
  expect_right_or_refused(retried(2, Fraction(1, 20)), 95.0, 147.3141)
  expect_right_or_refused(retried(2, Fraction(1, 20)), 99.75, 248.6017)
  expect_right_or_refused(retried(5, Fraction(1, 20)), 95.0, 148.1561)
  expect_right_or_refused(retried(2, Fraction(1, 2)), 50.0, 147.1788)
  expect_right_or_refused(retried(2, Fraction(9, 10)), 10.0, 147.1443)
}

test "a percentile of the time left on a level stretch is right or refused" {
  set_time_limit(120s)
  (elapsed, (percent, whole)) = (each(0.0, 5.0, 50.0), each((95.0, 147.3141), (99.75, 248.6017)))
  found = retried(2, Fraction(1, 20)).percentile_left(percent, elapsed) catch BeyondFloats(_) {
    whole - elapsed
  }

  expect agree(found, whole - elapsed, 6)
}

test "the percentiles on either side of a level stretch are answered, and so is a deadline on it" {
  set_time_limit(120s)
  wait = retried(2, Fraction(1, 20))
  percents = [50.0, 94.9, 95.1, 99.0]
  expect wait.percentiles(percents).map(time => time.to_fixed(4))
    == ["100.1187", "106.2628", "194.2931", "202.8373"]
  expect percents.map(percent => wait.percentile_left(percent, elapsed: 20.0).to_fixed(4))
    == ["80.1187", "86.2628", "174.2931", "182.8373"]
  expect wait.chance_by(125.0).to_fixed(6) == "0.950000"
}

test "a percentile on a stretch that's only nearly level is answered" {
  wait = retried(10, Fraction(1, 20))
  expect wait.percentile(95.0).to_fixed(4) == "151.0421"
  expect wait.percentile_left(95.0, elapsed: 20.0).to_fixed(4) == "131.0421"
}

test "a percentile is right or refused if its percent has lost digits by being a float" {
  rarely = retry(erlang(256, Fraction(256, 100)), Fraction(1, 100_000))
  expect_right_or_refused(rarely, 99.999, 153.628588)
  often = retry(erlang(576, Fraction(576, 100)), Fraction(1, 100))
  expect_right_or_refused(often, 99.999999, 452.513800)
}

test "a list of percentiles is refused if any of them is" {
  wait = retried(5, Fraction(1, 20))
  expect wait.percentiles([50.0, 94.9, 95.1]) succeeds
  expect wait.percentiles([50.0, 95.0, 95.1]) fails BeyondFloats {}
}

test "a list of percentiles gets the refusal of the first that's refused" {
  wait = retried(5, Fraction(1, 20))
  expect wait.percentiles([95.0, 100.0]) fails BeyondFloats {}
  expect wait.percentiles([100.0, 95.0]) fails Invalid.not_a_percent(_)
}

test "a percentile allows for more rounding over a long time" {
  pause = erlang(4, Fraction(1, 100_000))
  wait = retry_up_to(2, erlang(1, Fraction(1)), Fraction(1, 100), pause)
  expect wait.percentile(99.001).to_fixed(2) == "42857.24"
  expect wait.percentile(99.0000005) fails BeyondFloats {}
}

// One run in twenty takes a pause that's some 1e12 times as long as an attempt.
test "a level stretch is refused when rates are far apart, and its ends are answered" {
  pause = erlang(20, Fraction(1, 100_000_000_000))
  wait = retry_up_to(2, erlang(2, Fraction(1)), Fraction(1, 20), pause)
  expect wait.percentile(95.0) fails BeyondFloats {}
  expect wait.percentile_left(95.0, elapsed: 1e-9) fails BeyondFloats {}
  expect agree(wait.percentile(47.5), erlang(2, Fraction(1)).percentile(50.0), 11)
  expect agree(wait.percentile(97.5), pause.percentile(50.0), 11)
}

test "a loop through a hub doesn't move a level by more than a percentile allows for" {
  set_time_limit(120s)
  spokes = List.filled_by(9_000, i => Stage {
    name: "{i}",
    rate: Fraction(1),
    next: [Branch { to: "hub" }],
  })

  next = spokes.map(spoke => Branch { to: spoke.name, chance: Fraction(999, 1_000 * spokes.size) })
  looping =
    network([Branch { to: "hub" }], spokes + [Stage { name: "hub", rate: Fraction(1), next }])

  // Half of the runs go through the loop, and then all but stop.
  pause = sequence([looping, erlang(1, power_of_ten(-30))])
  wait = retry_up_to(2, erlang(1, Fraction(1)), Fraction(1, 2), pause)
  expect agree(wait.chance_after(200.0), 0.5, 12)
}

type Root = Int where 1 <= it <= 20
type Twentieths = Int where 1 <= it <= 19
type Attempts = Int where 1 <= it <= 2
type Side = Int where -1 <= it <= 1
type Digits = Int where 3 <= it <= 15
type Quarters = Int where 0 <= it <= 3

// A row of root^2 stages of rate 1 is retried. The percent is the chance of needing no more than
// this many attempts, or is just to one side of that. Some of the first attempt may have elapsed.
data Question {
  root: Root,
  failure: Twentieths,
  attempts: Attempts,
  side: Side,
  digits: Digits,
  elapsed: Quarters,
}

fn Question.stages(self) -> Int { @root * @root }

fn Question.elapsed_time(self) -> F64 { F64(@stages() * @elapsed) / 4.0 }

fn Question.percent(self) -> F64 {
  100.0
    - F64(100 * @failure.pow(@attempts)) / F64((20).pow(@attempts))
    + F64(@side) * (10.0).powi(-@digits)
}

fn Question.answer(self) -> F64 {
  wait = retry(erlang(@stages(), Fraction(1)), Fraction(@failure, 20))
  if @elapsed == 0 { return wait.percentile(@percent()) }
  wait.percentile_left(@percent(), @elapsed_time())
}

// Returns the chance of still running at this time, less the `level`. Stages end as the events of a
// Poisson process do, and the level is taken away exactly, so no digits are lost where they're
// close.
fn Question.running_above(self, level: Fraction, time: F64) -> F64 {
  var running = Fraction(1), weight = 0.0, terms = List<F64>()
  for events in 0..(2.0 * time + 200.0).to_int_clamped(0, 1 << 20) {
    if events % @stages() == 0 {
      weight = float(running.sub(level))
      running = running.mul(Fraction(@failure, 20))
    }

    terms.push(weight * poisson_chance(events, time))
  }

  math.sum(terms)
}

// This is above 0 before the true percentile of the time left, and below 0 after it.
fn Question.shortfall(self, further: F64) -> F64 {
  percent = Fraction.from_float(@percent()) else panic("it's finite")
  level = Fraction(1).sub(percent.div(Fraction(100)))
  ended = if @elapsed == 0 { 0.0 } else { -@running_above(Fraction(1), @elapsed_time()) }
  @running_above(level, @elapsed_time() + further) + float(level) * ended
}

fn Question.true_answer(self) -> F64 {
  var early = 0.0, late = F64((@attempts + 1) * @stages() + 10)
  for _ in 0..30 {
    middle = (early + late) / 2.0
    if @shortfall(middle) > 0.0 { early = middle } else { late = middle }
  }

  late
}

test "a percentile is right to one part in a million, or else the curve is level there" (
  question: Question,
) {
  found = question.answer() catch BeyondFloats(_) {
    time = question.true_answer()
    expect question.shortfall(time * (1.0 - 1e-6)) < 1e-11
      or question.shortfall(time * (1.0 + 1e-6)) > -1e-11
    return
  }

  expect question.shortfall(found / (1.0 + 1e-6)) > 0.0
  expect question.shortfall(found / (1.0 - 1e-6)) < 0.0
}
