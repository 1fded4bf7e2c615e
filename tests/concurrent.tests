import waiting {
  Fraction, Invalid, Wait, erlang, exponential, float_win_chances, parallel, race, retry, step,
  win_chances,
}

import ./helpers { agree }
import ./wait_model { Drawn }

type Small = Int where 1 <= it <= 6

test "single stages race at the sum of their rates, and win in proportion to them" (
  a: Small,
  b: Small,
  c: Small,
) {
  entrants = [a, b, c].map(rate => exponential(Fraction(rate)))
  expect race(entrants).moments(3) == exponential(Fraction(a + b + c)).moments(3)
  expect win_chances(entrants) == [a, b, c].map(rate => Fraction(rate, a + b + c))
}

test "the last of four equal stages takes 1 + 1/2 + 1/3 + 1/4" {
  wait = parallel(List.filled(4, exponential(Fraction(1))))
  expect wait.mean() == Fraction(25, 12) and wait.variance() == Fraction(205, 144)
}

// Each stage that ends is the first entrant's with a fixed chance, so this is Pascal's problem.
fn chance_of_points(needed: Int, other_needs: Int, chance: Fraction) -> Fraction {
  if needed == 0 or other_needs == 0 { return Fraction(Int(needed == 0)) }
  won = chance.mul(chance_of_points(needed - 1, other_needs, chance))
  won.add(Fraction(1).sub(chance).mul(chance_of_points(needed, other_needs - 1, chance)))
}

test "two rows of stages race as in the problem of points" (
  m: Small,
  n: Small,
  a: Small,
  b: Small,
) {
  chances = win_chances([erlang(m, Fraction(a)), erlang(n, Fraction(b))])
  expect chances[0] == chance_of_points(m, n, Fraction(a, a + b))
  expect chances[1] == chance_of_points(n, m, Fraction(b, a + b))
}

test "the first and the last of two waits are those two waits, in some order" (a: Drawn, b: Drawn) {
  both = [a.wait(), b.wait()]
  first = race(both).moments(3)
  last = parallel(both).moments(3)
  for i in 0..3 {
    expect first[i].add(last[i]) == both[0].moments(3)[i].add(both[1].moments(3)[i])
  }

  expect both.all(wait => first[0].compare(wait.mean()) < 0 and wait.mean().compare(last[0]) < 0)
}

test "somebody wins every race, and the order of the entrants doesn't matter" (
  a: Drawn,
  b: Drawn,
  n: Small,
) {
  third = erlang(n, Fraction(2))
  chances = win_chances([a.wait(), b.wait(), third])
  expect chances[0].add(chances[1]).add(chances[2]) == Fraction(1)
  expect chances.all(chance => chance.is_positive())
  expect win_chances([third, a.wait(), b.wait()]) == [chances[2], chances[0], chances[1]]
  expect win_chances([race([a.wait(), b.wait()]), third])[1] == chances[2]
}

test "a combination of one wait is that wait" (drawn: Drawn) {
  wait = drawn.wait()
  expect race([wait]).moments(2) == wait.moments(2)
    and parallel([wait]).moments(2) == wait.moments(2)
  expect win_chances([wait]) == [Fraction(1)]
}

test "a crowd of single stages races in one stage" {
  crowd = List.filled(5000, retry(exponential(Fraction(2)), Fraction(1, 2)))
  expect race(crowd).stage_count() == 1 and race(crowd).mean() == Fraction(1, 5000)
}

test "an empty race or parallel wait is refused" {
  expect race([]) fails Invalid.nothing_to_combine
  expect parallel([]) fails Invalid.nothing_to_combine
  expect win_chances([]) fails Invalid.nothing_to_combine
  expect float_win_chances([]) fails Invalid.nothing_to_combine
}

// Their rates share few factors, so the sum of them all has thousands of digits.
fn machines(count: Size) -> List<Wait> {
  List.filled_by(count, i => exponential(Fraction(1, 1_000_000 + i)))
}

test "a job races its 2,000 machines in time, wherever it's listed" {
  set_time_limit(60s)
  var entrants = machines(2_000)
  place = each(0, 1_000, 2_000)
  entrants.insert(place, step(Fraction(100), Fraction(1)))
  expect float_win_chances(entrants)[place].to_fixed(6) == "0.818896"
  expect race(entrants).float_mean().to_fixed(5) == "90.64255"
}

type Place = Int where 0 <= it <= 1_000

// This has the usual limit on its time, which a race that's rebuilt for each machine is far over.
test "large entrants can be anywhere in a crowd, at little cost" (first: Place, second: Place) {
  (a, b) = (erlang(50, Fraction(1)), erlang(100, Fraction(3)))
  var entrants = machines(1_000)
  crowd = race(entrants)
  entrants.insert(first, a)
  entrants.insert(second, b)
  expect agree(race(entrants).float_mean(), race([crowd, race([a, b])]).float_mean(), 12)
}

type Length = Int where 1 <= it <= 3
type Rows = List<(Length, Small)> where 1 <= it.size <= 5

test "each entrant has its own chance, however single stages and rows are mixed" (rows: Rows) {
  entrants = rows.map(((stages, rate)) => erlang(stages, Fraction(rate)))
  chances = win_chances(entrants)
  for i, entrant in entrants {
    rivals = entrants[..i] + entrants[i + 1..]
    if not rivals.is_empty() { expect chances[i] == win_chances([entrant, race(rivals)])[0] }
  }
}
