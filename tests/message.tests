// What a caller sees when it prints a refusal.
import waiting { Branch, Fraction, Stage, exponential, network, retry, sequence }

import ./helpers { power_of_ten }

fn refusal<T, E: Shown>(call: fn() -> T fails E) -> Text {
  _ = call() catch e { return "{e}" }
  "accepted"
}

test "a network's refusal says what's wrong with its description" {
  (a, to_a) = (Stage { name: "a", rate: Fraction(1) }, Branch { to: "a" })
  expect refusal(() => network([to_a], [a, a])) == `more than one stage is named "a"`
  expect refusal(() => network([to_a], [Stage { ..a, rate: Fraction(-1) }]))
    == `stage "a" has a negative rate`
  expect refusal(() => network([Branch { ..to_a, chance: Fraction(1, 2) }], [a]))
    == "the start's chances add up to 1/2, and have to add up to 1"
}

test "a combination's refusal says what's wrong with its arguments" {
  expect refusal(() => retry(exponential(Fraction(1)), Fraction(3, 2)))
    == "3/2 is given as a chance, and isn't from 0 to 1"
  expect refusal(() => sequence([])) == "a combination needs at least one wait"
}

test "a question's refusal says why it has no answer" {
  wait = exponential(Fraction(1))
  expect refusal(() => wait.chance_by(F64.nan())) == "the deadline isn't a number"
  expect refusal(() => wait.percentile(100.0))
    == "a percentile has to be at least 0 and below 100, and 100 isn't"
  expect refusal(() => exponential(power_of_ten(400)).chance_by(1.0))
    == "the answer needs numbers that are too large, too small or too close together for floats"
}
