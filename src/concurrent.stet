// Combinations whose parts run side by side: races and parallel waits. A stage of one is a pair of
// its parts' stages, numbered `left * width + right`, and either part may be the next to move.

import ./arithmetic { Arithmetic, total }
import ./chain { Chain, Entry, Move, is_certain, leads_on, ways_in }
import ./rates { Rates }
import ./ratio { identities }
import ./solver { Solver }
import ./ways { moved, total_of_joined, total_of_moved, total_weight }

// Returns the wait for the first of the entrants to finish.
pub fn race(entrants: [read Chain]) -> Chain {
  require entrants.size > 0

  claim result.size() == product(sizes(entrants))

  ordered = singles_first(entrants)
  var combined: Chain = copy ordered[0]
  for index in 1..ordered.size {
    invariant combined.size() == product(sizes(ordered)[..index])

    combined = first_of(combined, ordered[index])
  }

  combined
}

// Each entrant rebuilds all of the race so far. So those with one stage go first, and each of the
// others at least doubles it. That changes no stage's number, since their width is 1.
fn singles_first(entrants: [read Chain]) -> List<read Chain> {
  claim result.size == entrants.size
  claim product(sizes(result)) == product(sizes(entrants))

  var singles = List<read Chain>(), others = List<read Chain>()
  for done, entrant in entrants {
    invariant singles.size + others.size == done
    invariant every single in singles { single.size() == 1 }
    invariant product(sizes(others)) == product(sizes(entrants)[..done])

    if entrant.size() == 1 { singles.push(entrant) } else { others.push(entrant) }
  }

  proof ones_change_no_product(sizes(singles), sizes(others))
  prove sizes(singles + others) == sizes(singles) + sizes(others)
  singles + others
}

spec fn sizes(chains: [read Chain]) -> [Int] { chains.map(chain => chain.size()) }

proof fn ones_change_no_product(ones: [Int], factors: [Int]) {
  require every one in ones { one == 1 }

  claim product(ones + factors) == product(factors)

  if factors.size > 0 {
    ones_change_no_product(ones, factors[..factors.size - 1])
  } else if ones.size > 0 {
    ones_change_no_product(ones[..ones.size - 1], factors)
  }
}

// Returns the wait for the last of the parts to finish. Having finished is one more state for each
// part, and the only combination of states that isn't a stage is the one where they all have.
pub fn parallel(parts: [read Chain]) -> Chain {
  require parts.size > 0

  claim result.size() + 1 == product(parts.map(part => part.size() + 1))

  var combined: Chain = copy parts[0]
  for index in 1..parts.size { combined = last_of(combined, parts[index]) }

  combined
}

pub spec fn product(factors: [Int]) -> Int {
  last = factors.last() else return 1
  product(factors[..factors.size - 1]) * last
}

// Returns each entrant's chance of finishing first, given their `race`. That's the time that the
// race spends in each stage, times the rate at which the entrant finishes from there.
pub fn win_chances<T: Arithmetic>(entrants: [read Chain], whole: Chain) -> List<T> {
  claim result.size == entrants.size

  rates = Rates<T>.of(whole)
  times = Solver<T>.new(rates).time_in_stages(rates.start)

  var chances = List<T>(), width = times.size
  for entrant in entrants {
    moves = Rates<T>.of(entrant).moves
    size = entrant.size()
    width /= size

    var chance = T.whole(0)
    for stage, time in times {
      for move in moves[stage / width % size] {
        if move.stage == size { chance = chance.plus(time.times(move.value)) }
      }
    }

    chances.push(chance)
  }

  chances
}

pub fn first_of(left: Chain, right: Chain) -> Chain {
  claim result.size() == left.size() * right.size()

  width = right.size()
  finish = left.size() * width
  var stages = List<List<Move>>()
  for i, left_moves in left.stages {
    invariant stages.size == i * width

    for j, right_moves in right.stages {
      invariant every stage, moves in stages { leads_on(moves, stage, finish) }

      var moves = left_moves.map(move => Move {
        ..move,
        to: if move.to == left.size() { finish } else { move.to * width + j },
      })

      moves.append(right_moves.map(move => Move {
        ..move,
        to: if move.to == width { finish } else { i * width + move.to },
      }))

      stages.push(tidy(moves, stages.size, finish))
    }
  }

  Chain(start_together(left, right, width), stages)
}

fn last_of(left: Chain, right: Chain) -> Chain {
  claim result.size() + 1 == (left.size() + 1) * (right.size() + 1)

  width = right.size() + 1
  finish = left.size() * width + right.size()
  var stages = List<List<Move>>()
  for stage in 0..finish {
    invariant stages.size == stage
    invariant every done, moves in stages { leads_on(moves, done, finish) }

    (i, j) = (stage / width, stage % width)
    var moves = List<Move>()
    if i < left.size() {
      moves = left.stages[i].map(move => Move { ..move, to: move.to * width + j })
    }

    if j < right.size() {
      moves.append(right.stages[j].map(move => Move { ..move, to: i * width + move.to }))
    }

    stages.push(moves)
  }

  Chain(start_together(left, right, width), stages)
}

fn start_together(left: Chain, right: Chain, width: Size) -> List<Entry> {
  claim result.size == left.start.size * right.start.size
  claim every entry in result { entry.stage < (left.size() - 1) * width + right.size() }
  claim is_certain(result)

  var entries = List<Entry>()
  for done, first in left.start {
    invariant total_weight(ways_in(entries)) == total_weight(ways_in(left.start)[..done])

    pairs = pair_with(first, right, width)
    proof total_of_joined(ways_in(entries), ways_in(pairs))
    prove ways_in(entries + pairs) == ways_in(entries) + ways_in(pairs)
    entries.append(pairs)
  }

  entries
}

// The ways to begin in which the left part begins with `first`.
fn pair_with(first: Entry, right: Chain, width: Size) -> List<Entry> {
  claim result.size == right.start.size
    and every entry in result { entry.stage < first.stage * width + right.size() }
  claim total_weight(ways_in(result)) == first.chance.value() by {
    prove ways_in(result) == moved(ways_in(right.start), first.stage * width, first.chance.value())
    total_of_moved(ways_in(right.start), first.stage * width, first.chance.value())
    identities(first.chance.value())
  }

  right.start.map(second => Entry {
    stage: first.stage * width + second.stage,
    chance: first.chance.mul(second.chance),
  })
}

// Merges the moves that finish, and drops those that go nowhere. Otherwise each stage of a race
// would have some for every entrant, however few stages there are.
fn tidy(moves: [Move], stage: Size, finish: Size) -> List<Move> {
  claim if leads_on(moves, stage, finish) { leads_on(result, stage, finish) }

  var kept = moves.filter(move => move.to != stage and move.to != finish)
  if moves.any(move => move.to == finish) {
    rates = moves.filter(move => move.to == finish).map(move => move.rate)
    kept.push(Move { to: finish, rate: total(rates) })
  }

  kept
}
