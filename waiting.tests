import ./tests/wait_recipe { WaitRecipe, every_kind }

type Small = Int where 1 <= it <= 12

test "the moments of one stage are k! / rate^k" {
  wait = exponential(Fraction(2, 3))
  expect wait.moments(3) == [Fraction(3, 2), Fraction(9, 2), Fraction(81, 4)]
  expect wait.moments(0).is_empty()
}

test "stages in a row add their means and variances" (stages: Small, top: Small, bottom: Small) {
  wait = erlang(stages, Fraction(top, bottom))
  expect wait.stage_count() == stages
  expect wait.mean() == Fraction(stages * bottom, top)
  expect wait.variance() == Fraction(stages * bottom * bottom, top * top)
}

test "a rate and a number of stages have to be above 0" {
  bad = each(0, -1)
  value = Fraction(bad)
  expect exponential(value) fails Invalid.not_positive("the rate", value)
  expect erlang(2, value) fails Invalid.not_positive("the rate", value)
  expect erlang(bad, Fraction(1)) fails Invalid.not_positive("the number of stages", value)
}

// The claims are about the mean and the variance that src/equations.stet defines. This checks that
// the solver finds those: its answers from each stage have to meet the equations exactly.
fn expect_first_step_equations(wait: Wait) {
  rates = Rates<Fraction>.of(wait.chain)
  size = wait.stage_count()

  // `left[stage][k]` is the mean of the k-th power of the time that's left from a stage.
  var left = List<List<Fraction>>()
  for stage in 0..size {
    start = List.filled_by(size, i => Fraction(Int(i == stage)))
    left.push([Fraction(1)] + solver.moments(Rates { ..rates, start }, 3))
  }

  left.push(List.filled(4, Fraction(0)))

  moments = wait.moments(3)
  for k in 1..=3 {
    for stage, moves in wait.chain.stages {
      var gain = Fraction(0)
      for move in moves {
        gain = gain.add(move.rate.mul(left[stage][k].sub(left[move.to][k])))
      }

      expect gain == Fraction(k).mul(left[stage][k - 1])
    }

    var average = Fraction(0)
    for entry in wait.chain.start {
      average = average.add(entry.chance.mul(left[entry.stage][k]))
    }

    expect moments[k - 1] == average
  }

  expect wait.mean() == moments[0]
  expect wait.variance() == moments[1].sub(moments[0].mul(moments[0]))
}

test "a random wait's moments meet the first-step equations" (recipe: WaitRecipe) {
  expect_first_step_equations(recipe.wait())
}

test "each kind of wait has moments that meet the first-step equations" {
  for wait in every_kind() { expect_first_step_equations(wait) }
}

test "a stage that's listed twice in a start doesn't make a race of one stage any larger" {
  half = Branch { to: "a", chance: Fraction(1, 2) }
  entrant = network([half, half], [Stage { name: "a", rate: Fraction(1) }])
  wait = race(List.filled(12, entrant), stage_limit: 1)
  expect wait.chain.start.size == 1 and wait.mean() == Fraction(1, 12)
}
