// Races, float answers and deadlines, on waits of every kind.
import waiting { Fraction, Wait, exponential, float_win_chances, parallel, race, win_chances }

import ./helpers { agree, float }
import ./wait_recipe { WaitRecipe, every_kind }

fn expect_a_winner(entrants: [Wait]) {
  chances = win_chances(entrants)
  var total = Fraction(0)
  for chance in chances { total = total.add(chance) }
  expect total == Fraction(1) and chances.all(chance => chance.is_positive())

  for i, chance in float_win_chances(entrants) { expect agree(chance, float(chances[i]), 13) }
}

// One stage is as likely to end at any time, so it wins at its rate for as long as the race lasts.
fn expect_fair_race(wait: Wait) {
  rate = Fraction(2, 3)
  entrants = [wait, exponential(rate)]
  expect_a_winner(entrants)
  expect float_win_chances([wait]) == [1.0]
  expect win_chances(entrants)[1] == rate.mul(race(entrants).mean())
  expect race(entrants).mean().add(parallel(entrants).mean()) == wait.mean().add(Fraction(3, 2))
}

fn expect_true_floats(wait: Wait) {
  mean = float(wait.mean())
  expect agree(wait.float_mean(), mean, 13)
  expect agree(wait.float_variance(), float(wait.variance()), 12)

  // The areas above the curve, by the trapezoid rule over the logarithm of the time, give the
  // first two moments. The grid has to follow the ripples of a loop through 24 stages.
  times = List.filled_by(1200, i => mean * (F64(i) / 32.0 - 30.0).exp())
  var area = 0.0, second_area = 0.0
  for i, chance in wait.chances_by(times) {
    expect 0.0 <= chance <= 1.0
    area += (1.0 - chance) * times[i] / 32.0
    second_area += 2.0 * (1.0 - chance) * times[i] * times[i] / 32.0
  }

  expect agree(area, mean, 9) and agree(second_area, float(wait.moments(2)[1]), 9)

  percents = [99.9, 0.1, 50.0, 50.1]
  for i, time in wait.percentiles(percents) {
    expect agree(wait.chance_by(time), percents[i] / 100.0, 12)
    expect agree(wait.chance_after(time), (100.0 - percents[i]) / 100.0, 12)
  }
}

test "a random wait races fairly" (recipe: WaitRecipe) { expect_fair_race(recipe.wait()) }

test "a random wait's float answers agree with its exact ones" (recipe: WaitRecipe) {
  expect_true_floats(recipe.wait())
}

test "each kind of wait races fairly, and has float answers that agree with its exact ones" {
  for wait in every_kind() {
    expect_fair_race(wait)
    expect_true_floats(wait)
  }
}

test "a narrow step that's retried after a narrow pause has float answers that agree" {
  narrow = waiting.step(Fraction(3), Fraction(1))
  expect_true_floats(waiting.retry(narrow, Fraction(1, 4), pause: narrow))

  // This is the longest loop that a recipe can make.
  row = waiting.erlang(12, Fraction(1))
  expect_true_floats(waiting.retry(row, Fraction(3, 4), pause: row))
}

test "somebody wins a race between any two kinds of wait" {
  set_time_limit(120s)
  kinds = every_kind()
  for i, first in kinds {
    for second in kinds[i..] { expect_a_winner([first, second]) }
  }
}
