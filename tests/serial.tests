import waiting {
  Branch, Fraction, Invalid, Stage, Trapped, Wait, exponential, network, parallel, race, retry,
  retry_up_to, sequence,
}

import ./wait_model { Drawn }
import ./wait_recipe { WaitRecipe, every_kind }

type Parts = List<Drawn> where 1 <= it.size <= 4
type Recipes = List<WaitRecipe> where 1 <= it.size <= 8
type Fifths = Int where 0 <= it <= 5
type Attempts = Int where 1 <= it <= 4

fn expect_sums(parts: [Wait]) {
  var mean = Fraction(0), variance = Fraction(0)
  for part in parts {
    mean = mean.add(part.mean())
    variance = variance.add(part.variance())
  }

  wait = sequence(parts)
  expect wait.mean() == mean and wait.variance() == variance
}

test "a sequence's mean and variance are exactly the sums of its parts'" (drawn: Parts) {
  expect_sums(drawn.map(part => part.wait()))
}

test "a sequence adds up whatever its parts are made of" (recipes: Recipes) {
  expect_sums(recipes.map(recipe => recipe.wait()))
}

test "each kind of wait adds up after each other kind, and in a long sequence" {
  kinds = every_kind()
  var long = List<Wait>()
  for first in kinds {
    for second in kinds {
      expect_sums([first, second])
      long.extend([first, second])
    }
  }

  expect_sums(long)
}

test "a tenth and two tenths make three tenths" {
  expect sequence([exponential(Fraction(10)), exponential(Fraction(5))]).mean() == Fraction(3, 10)
}

test "a retry has the mean and the variance of a random sum" (
  drawn: Drawn,
  between: Drawn?,
  fifths: Fifths,
) {
  attempt = drawn.wait()
  pause = if between is some(part) { some(part.wait()) } else { none }
  failure = Fraction(fifths, 6)
  success = Fraction(6 - fifths, 6)

  // After the first attempt, there's a round for each failure.
  round = if pause is some(part) { sequence([part, attempt]) } else { attempt }
  rounds = failure.div(success)
  from_count = rounds.div(success).mul(round.mean()).mul(round.mean())

  wait = retry(attempt, failure, pause)
  expect wait.mean() == attempt.mean().add(rounds.mul(round.mean()))
  expect wait.variance() == attempt.variance().add(rounds.mul(round.variance())).add(from_count)
}

test "a limited retry is a mixture of sequences" (
  drawn: Drawn,
  between: Drawn?,
  fifths: Fifths,
  attempts: Attempts,
) {
  attempt = drawn.wait()
  pause = if between is some(part) { some(part.wait()) } else { none }
  failure = Fraction(fifths, 5)

  var expected = List.filled(3, Fraction(0)), parts: List<Wait> = [attempt], reached = Fraction(1)
  for made in 1..=attempts {
    ends_here = if made == attempts { reached } else { reached.mul(Fraction(5 - fifths, 5)) }
    for i, moment in sequence(parts).moments(3) {
      expected[i] = expected[i].add(ends_here.mul(moment))
    }

    reached = reached.mul(failure)
    if pause is some(part) { parts.push(part) }
    parts.push(attempt)
  }

  expect retry_up_to(attempts, attempt, failure, pause).moments(3) == expected
}

test "a retry that always fails is refused, naming a stage of the attempt" {
  dial = network([Branch { to: "dial" }], [Stage { name: "dial", rate: Fraction(1) }])
  plain = exponential(Fraction(1))
  expect retry(dial, Fraction(1)) fails Trapped { stage: "dial" }
  expect retry(sequence([dial, plain]), Fraction(1)) fails Trapped { stage: "dial" }
  expect retry(plain, Fraction(1), pause: dial) fails Trapped { stage: "stage 1" }
}

test "a retry that always fails never names a stage that isn't entered" {
  stages = ["unused", "never", "hold", "dial"].map(name => Stage { name, rate: Fraction(1) })
  call = network([Branch { to: "never", chance: Fraction(0) }, Branch { to: "dial" }], stages)
  hold = network([Branch { to: "hold" }], stages)
  attempt = each(
    call,
    sequence([call, hold]),
    race([call, hold]),
    parallel([call, hold]),
    retry(call, Fraction(0), pause: hold),
    retry_up_to(1, call, Fraction(1, 2), pause: hold),
  )

  expect retry(attempt, Fraction(1)) fails Trapped { stage: "dial" }
}

test "sequences and retries refuse what means nothing" {
  wait = exponential(Fraction(1))
  odd = each(Fraction(-1, 2), Fraction(3, 2))
  expect sequence([]) fails Invalid.nothing_to_combine
  expect retry(wait, odd) fails Invalid.not_a_chance(odd)
  expect retry_up_to(2, wait, odd) fails Invalid.not_a_chance(odd)
  expect retry_up_to(0, wait, Fraction(1, 2)) fails Invalid.not_positive(
    "the number of attempts",
    _,
  )
}
