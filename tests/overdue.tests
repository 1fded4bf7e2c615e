// The time left for runs so late that their chance is too small for a float.
import waiting {
  Branch, Fraction, Stage, Wait, erlang, exponential, network, parallel, race, retry, sequence,
  step, task, with_fallbacks,
}

import ./helpers { agree, float, power_of_ten }
import ./wait_model { Drawn }
import ./wait_recipe { every_kind }

// A row of stages of rate 1 is in each stage with the chance of that many events, given that there
// have been too few to finish.
fn chance_for_row(stages: Int, further: F64, elapsed: F64) -> F64 {
  var weight = 1.0, all = 0.0, finishing = 0.0
  for to_go in 1..=stages {
    all += weight
    finishing += weight * erlang(to_go, Fraction(1)).chance_by(further)
    weight *= F64(stages - to_go) / elapsed
    if weight < 1e-20 { break }
  }

  finishing / all
}

test "a row of stages follows its formula, however late it is" {
  (stages, elapsed) =
    (each(1, 2, 30), each(700.0, 745.0, 5_000.0, 1e6, 1e13, 1e18, F64.max_value()))
  found = erlang(stages, Fraction(1)).chance_within(1.5, elapsed)
  expect agree(found, chance_for_row(stages, 1.5, elapsed), 12)
}

// Halfway through, the runs that will last are far behind those that have lasted so far.
test "a long row's late runs were slow all along" {
  found = erlang(1_000, Fraction(1)).chance_within(2.0, elapsed: 8_000.0)
  expect agree(found, chance_for_row(1_000, 2.0, 8_000.0), 11)
}

test "a slow route whose chance is too small for a float takes over in the end" {
  rare = power_of_ten(-400)
  wait = network(
    [Branch { to: "fast", chance: Fraction(1).sub(rare) }, Branch { to: "slow", chance: rare }],
    [Stage { name: "fast", rate: Fraction(2) }, Stage { name: "slow", rate: Fraction(1) }],
  )

  elapsed = each(300.0, 915.0, 921.0, 930.0, 3_000.0)
  slow = 1.0 / (1.0 + (400.0 * (10.0).ln() - elapsed).exp())
  expected = 1.0 - slow * (-1.0).exp() - (1.0 - slow) * (-2.0).exp()
  expect agree(wait.chance_within(1.0, elapsed), expected, 11)
}

test "a rival that has all but surely won by now says nothing about a wait's stage" (drawn: Drawn) {
  wait = drawn.wait()
  raced = race([wait, exponential(Fraction(100))])
  lasting = wait.chance_after(10.01) / wait.chance_after(10.0) * (-1.0).exp()
  expect raced.chance_after(10.0) == 0.0
  expect agree(raced.chance_within(0.01, elapsed: 10.0), 1.0 - lasting, 11)
}

test "a loop that has run for ages ends at its slowest rate" {
  // The rate r solves (1 - r)^2 = 1/4.
  wait = retry(erlang(2, Fraction(1)), Fraction(1, 4))
  expect agree(wait.percentile_left(50.0, each(100.0, 1e4, 1e17, 1e300)), 2.0 * (2.0).ln(), 12)
}

test "a wait of any kind that has run for ages has a time left with no memory" {
  for wait in every_kind() {
    half = wait.percentile_left(50.0, elapsed: 1e20)
    expect agree(wait.chance_within(2.0 * half, elapsed: 1e200), 0.75, 12)
  }
}

test "a very fast stage doesn't blur a slow row after it" {
  wait = sequence([exponential(power_of_ten(each(15, 40, 70))), erlang(3, Fraction(1))])
  elapsed = each(0.5, 30.0, 1e3, 1e9, 1e300)
  expect agree(wait.chance_within(1.5, elapsed), chance_for_row(3, 1.5, elapsed), 11)
}

test "a loop that's almost never left has as long left as it ever had" {
  wait = retry(erlang(3, Fraction(3)), Fraction(1).sub(power_of_ten(-30)))
  expect agree(wait.percentile_left(50.0, each(10.0, 1e30, 1e34, 1e300)), 1e30 * (2.0).ln(), 11)
}

test "the ticks in the elapsed time may be too many for a float" {
  power = each(100, 300)
  wait = erlang(2, power_of_ten(power))
  expected = (2.0).ln() * float(power_of_ten(-power))
  expect agree(wait.percentile_left(50.0, F64.max_value()), expected, 12)
}

test "a long row is answered in time, however late it is" {
  elapsed = each(1e5, 1e300)
  found = erlang(2_000, Fraction(1)).chance_within(2.0, elapsed)
  expect agree(found, chance_for_row(2_000, 2.0, elapsed), 11)
}

test "a long row beside a slow rival is answered in time" {
  // By now the rival is in its slower stage.
  rival = sequence([exponential(Fraction(2, 1_000)), exponential(Fraction(1, 1_000))])
  raced = race([erlang(1_000, Fraction(1)), rival])
  lasting = (1.0 - chance_for_row(1_000, 2.0, 1e6)) * (-0.002).exp()
  expect agree(raced.chance_within(2.0, elapsed: 1e6), 1.0 - lasting, 11)
}

test "a late job whose rates only differ by rounding is answered in time" {
  // Each stage's rate of 1 is split among three ways out, whose floats add up to a little less.
  stages = List.filled_by(2_000, i => Stage {
    name: "{i}",
    rate: Fraction(1),
    next: if i < 1_998 {
      [
        Branch { to: "{i + 1}", chance: Fraction(7, 10) },
        Branch { to: "{i + 2}", chance: Fraction(2, 10) },
      ]
    } else {
      []
    },
  })

  wait = network([Branch { to: "0" }], stages)
  expect agree(wait.percentile_left(50.0, elapsed: 1e300), (2.0).ln(), 12)
}

test "a long row with one slowest stage is answered in time, however late it is" {
  (row, slowest) = (erlang(1_000, Fraction(4)), exponential(Fraction(1)))
  wait = if each(true, false) { sequence([row, slowest]) } else { parallel([row, slowest]) }
  expect agree(wait.percentile_left(50.0, each(1e5, 1e300)), (2.0).ln(), 12)
}

test "a narrow step and then one far slower stage is answered in time" {
  ((mean, spread, slow), elapsed) = (each((100, 2, 50), (99, 1, 12)), each(1e5, 1e6))
  job = sequence([step(Fraction(mean), Fraction(spread)), exponential(Fraction(1, slow))])
  expect agree(job.percentile_left(50.0, elapsed), F64(slow) * (2.0).ln(), 12)
}

type Place = before | between | after | beside | after_loop | before_loop | fallback
type Ninths = Int where 1 <= it <= 8
type Slowness = Int where 0 <= it <= 60
type Lateness = Int where 4 <= it <= 240

// Returns about a thousand stages of rate 1, with the slow one somewhere among them.
fn Place.around(self, slow: Wait) -> Wait {
  (row, half) = (erlang(1_000, Fraction(1)), erlang(500, Fraction(1)))
  looping = retry(erlang(2, Fraction(10)), Fraction(1, 5))
  match self {
    :before => sequence([slow, row])
    :between => sequence([half, slow, half])
    :after => sequence([row, slow])
    :beside => parallel([half, slow])
    :after_loop => sequence([row, looping, slow])
    :before_loop => sequence([slow, row, looping])
    :fallback => with_fallbacks([task(row, Fraction(1, 9)), task(slow, Fraction(0))]).duration()
  }
}

// This has the usual limit on its time, which following so many stages to the end is far over.
test "a late job soon ends at its slowest stage's rate, wherever that is and however slow" (
  place: Place,
  ninths: Ninths,
  slowness: Slowness,
  lateness: Lateness,
) {
  rate = Fraction(ninths, 9).mul(power_of_ten(-slowness))
  elapsed = 10.0 * float(power_of_ten(lateness).div(rate))
  found = place.around(exponential(rate)).chance_within(2.0, elapsed)
  expect agree(found, -(-2.0 * float(rate)).expm1(), 11)
}

test "a long loop through a far slower stage is answered in time" {
  // The rate r solves (1 - 2000 r) (1 - r)^500 = 1/2.
  wait =
    retry(sequence([erlang(500, Fraction(1)), exponential(Fraction(1, 2_000))]), Fraction(1, 2))
  rate = -(-wait.chance_within(1.0, each(1e9, 1e300))).log1p()
  expect agree((1.0 - 2_000.0 * rate) * (1.0 - rate).powi(500), 0.5, 10)
}
