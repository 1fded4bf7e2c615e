// A chain's numbers, in the type that an answer is to be worked out in.

import ./chain { Chain }
import ./arithmetic { Arithmetic }

// An item of a sparse vector.
pub data Term<T: Arithmetic> { stage: Size, value: T }

// `start` has a chance for each stage, and `moves` has each stage's rates. The ends are numbered
// after the stages.
pub data Rates<T: Arithmetic> { start: List<T>, moves: List<List<Term<T>>>, end_count: Size = 1 }

// The chain's finish is the only end.
pub fn Rates.of(chain: Chain) -> Rates<T> {
  var start = List.filled(chain.size(), T.whole(0))
  for entry in chain.start {
    start[entry.stage] = start[entry.stage].plus(T.from_fraction(entry.chance))
  }

  moves = chain.stages.map(moves => moves.map(move => Term {
    stage: move.to,
    value: T.from_fraction(move.rate),
  }))

  Rates { start, moves }
}

pub fn Rates.stage_count(self) -> Size { @moves.size }

pub fn Rates.is_end(self, number: Size) -> Bool { number >= @stage_count() }

// Returns just these stages, in the same order, with the ends after them. They mustn't lead to any
// of the others.
pub fn Rates.only(self, is_kept: [Bool]) -> Rates<T> {
  var kept = List<Size>(), places = List<Size>()
  for stage, keeps in is_kept {
    places.push(kept.size)
    if keeps { kept.push(stage) }
  }

  moves = kept.map(stage => @moves[stage].map(move => Term {
    ..move,
    stage: places.get(move.stage) else kept.size + move.stage - places.size,
  }))

  Rates { start: kept.map(stage => @start[stage]), moves, end_count: @end_count }
}
