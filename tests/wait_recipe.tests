// Waits of every kind, for tests to draw.
import waiting { Fraction, TooManyStages, Wait }

import ./helpers { branch }
import ./wait_model { Drawn }

type Small = Int where 1 <= it <= 3
type Slot = Int where 0 <= it <= 2
type Quarters = Int where 0 <= it <= 3

pub type Simple = exponential(Small) | erlang(Small, Small) | step(Small, Small) | network(Drawn)

pub type Combination =
  | sequence
  | race
  | parallel
  | retry
  | retry_with_pause
  | retry_up_to
  | retry_up_to_with_pause

// Combines the wait so far with one of the simple waits or an earlier result, on either side.
pub data Join { how: Combination, other: Slot, other_is_first: Bool, failure: Quarters }

pub data WaitRecipe { simple: [Simple; 3], joins: List<Join> } where joins.size <= 3

// A join that would pass this is left out, which keeps exact answers quick.
const most_stages = 24

pub fn WaitRecipe.wait(self) -> Wait {
  var made = @simple.map(simple => simple.wait())
  for join in @joins {
    (last, other) = (made[made.size - 1], made[made.size - 1 - join.other])
    (a, b) = if join.other_is_first { (other, last) } else { (last, other) }
    joined = join.how.of(a, b, Fraction(join.failure, 4)) catch TooManyStages(_) { continue }
    made.push(joined)
  }

  made[made.size - 1]
}

fn Simple.wait(self) -> Wait {
  match self {
    :exponential(rate) => waiting.exponential(Fraction(rate, 2))
    :erlang(stages, rate) => waiting.erlang(stages, Fraction(rate))
    :step(mean, spread) => waiting.step(Fraction(mean), Fraction(spread + 1, 2))
    :network(drawn) => drawn.wait()
  }
}

pub fn Combination.of(self, a: Wait, b: Wait, failure: Fraction) -> Wait {
  match self {
    :sequence => waiting.sequence([a, b], most_stages)
    :race => waiting.race([a, b], most_stages)
    :parallel => waiting.parallel([a, b], most_stages)
    :retry => waiting.retry(a, failure, none, most_stages)
    :retry_with_pause => waiting.retry(a, failure, b, most_stages)
    :retry_up_to => waiting.retry_up_to(3, a, failure, none, most_stages)
    :retry_up_to_with_pause => waiting.retry_up_to(2, a, failure, b, most_stages)
  }
}

// One wait of each kind, since a random draw may miss some.
pub fn every_kind() -> List<Wait> {
  // It can begin in either stage, and has a loop through both and a loop through one.
  looping = waiting.network(
    [branch("a", 1), branch("b", 2)],
    [
      waiting.Stage { name: "a", rate: Fraction(2), next: [branch("a", 1), branch("b", 1)] },
      waiting.Stage { name: "b", rate: Fraction(3, 7), next: [branch("a", 2)] },
    ],
  )

  narrow = waiting.step(Fraction(3), Fraction(2))
  simple: List<Wait> = [
    waiting.exponential(Fraction(5, 3)),
    waiting.erlang(2, Fraction(7)),
    waiting.step(Fraction(1), Fraction(3)),
    narrow,
    looping,
  ]

  simple + Combination.all.map(how => how.of(looping, narrow, Fraction(2, 5)))
}
