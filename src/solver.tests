// The solver's time and memory go with the terms that it keeps, so these tests count those. How the
// stages happen to be numbered mustn't matter.
import random

import ./fraction { Fraction }
import ./wide { Wide }

// Returns the terms that are kept for these links, after the stages have been shuffled. Every stage
// can also finish.
fn terms_for(size: Size, links: [(Int, Int)], edit rng: random.Rng) -> Int {
  var numbers = List.filled_by(size, stage => stage)
  rng.shuffle(edit numbers)

  one = Wide.from_fraction(Fraction(1))
  var moves = List.filled_by(size, _ => List.filled(1, Term { stage: size, value: one }))
  for (from, to) in links {
    moves[numbers[from]].push(Term { stage: numbers[to], value: one })
  }

  solver = Solver<Wide>.new(Rates { start: List.filled(size, one), moves })
  solver.groups.sum(group => group.sum(row => row.onward.size + row.inflows.size))
}

test "stages that call others and are returned to need no more terms than links" (seed: u64) {
  var rng = random.new(seed), links = List<(Int, Int)>()

  // Anything from one hub to a deep tree.
  callers = each(1, 3, 20, 200)
  for stage in 1..200 {
    caller = rng.below(min(stage, callers))
    links.extend([(caller, stage), (stage, caller)])
  }

  expect terms_for(200, links, edit rng) <= links.size
}

test "a row whose last stage can go back to any other needs few terms" (seed: u64) {
  var rng = random.new(seed)
  links = List.filled_by(199, stage => stage).flat_map(stage => [(stage, stage + 1), (199, stage)])
  expect terms_for(200, links, edit rng) <= 2 * links.size
}

test "a short loop beside a long one needs few terms" (seed: u64) {
  var rng = random.new(seed), links = List<(Int, Int)>()
  (short, long) = (each(2, 3, 4), 200)
  for stage in 0..short * long {
    (i, j) = (stage / long, stage % long)
    links.extend([(stage, (i + 1) % short * long + j), (stage, i * long + (j + 1) % long)])
  }

  // It takes two cuts of `short` stages to part the long loop, and a stage may be linked both ways
  // to all of those.
  expect terms_for(short * long, links, edit rng) <= 4 * short * (short * long)
}
