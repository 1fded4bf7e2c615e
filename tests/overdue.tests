// The time left for runs so late that their chance is too small for a float.
import waiting { Branch, Fraction, Stage, Wait, erlang, exponential, network, race }

import ./model { Drawn, agree, power_of_ten }

// A row of stages of rate 1 is in each stage with the chance of that many events, given that there
// have been too few to finish.
fn chance_for_row(stages: Int, further: F64, elapsed: F64) -> F64 {
  var weight = 1.0, all = 0.0, finishing = 0.0
  for to_go in 1..=stages {
    all += weight
    finishing += weight * erlang(to_go, Fraction(1)).chance_by(further)
    weight *= F64(stages - to_go) / elapsed
    if weight < 1e-20 { break }
  }

  finishing / all
}

test "a row of stages follows its formula, however late it is" {
  (stages, elapsed) = (each(1, 2, 30), each(700.0, 745.0, 5_000.0))
  found = erlang(stages, Fraction(1)).chance_within(1.5, elapsed)
  expect agree(found, chance_for_row(stages, 1.5, elapsed), 12)
}

// Halfway through, the runs that will last are far behind those that have lasted so far.
test "a long row's late runs were slow all along" {
  found = erlang(1_000, Fraction(1)).chance_within(2.0, elapsed: 8_000.0)
  expect agree(found, chance_for_row(1_000, 2.0, 8_000.0), 11)
}

test "a slow route whose chance is too small for a float takes over in the end" {
  rare = power_of_ten(-400)
  wait = network(
    [Branch { to: "fast", chance: Fraction(1).sub(rare) }, Branch { to: "slow", chance: rare }],
    [Stage { name: "fast", rate: Fraction(2) }, Stage { name: "slow", rate: Fraction(1) }],
  )

  elapsed = each(300.0, 915.0, 921.0, 930.0, 3_000.0)
  slow = 1.0 / (1.0 + (400.0 * (10.0).ln() - elapsed).exp())
  expected = 1.0 - slow * (-1.0).exp() - (1.0 - slow) * (-2.0).exp()
  expect agree(wait.chance_within(1.0, elapsed), expected, 11)
}

test "a rival that has all but surely won by now says nothing about a wait's stage" (drawn: Drawn) {
  wait = drawn.wait()
  raced = race([wait, exponential(Fraction(100))])
  lasting = wait.chance_after(10.01) / wait.chance_after(10.0) * (-1.0).exp()
  expect raced.chance_after(10.0) == 0.0
  expect agree(raced.chance_within(0.01, elapsed: 10.0), 1.0 - lasting, 11)
}
