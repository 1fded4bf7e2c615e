// A chain's numbers, in the type that an answer is to be worked out in.

import ./chain { Chain }
import ./arithmetic { Arithmetic }

// An item of a sparse vector.
pub data Term<T: Arithmetic> { stage: Size, value: T }

// `start` has a chance for each stage, and `moves` has each stage's rates. The ends are numbered
// after the stages.
pub data Rates<T: Arithmetic> { start: List<T>, moves: List<List<Term<T>>>, end_count: Size = 1 }

// The chain's finish is the only end.
pub fn Rates.of(chain: Chain) -> Rates<T> {
  var start = List.filled(chain.size(), T.whole(0))
  for entry in chain.start {
    start[entry.stage] = start[entry.stage].plus(T.from_fraction(entry.chance))
  }

  moves = chain.stages.map(moves => moves.map(move => Term {
    stage: move.to,
    value: T.from_fraction(move.rate),
  }))

  Rates { start, moves }
}

pub fn Rates.stage_count(self) -> Size { @moves.size }

pub fn Rates.is_end(self, number: Size) -> Bool { number >= @stage_count() }

// Returns just these stages, with the ends after them. They have to be in order, and mustn't lead
// to any of the others.
pub fn Rates.only(take self, kept: [Size]) -> Rates<T> {
  if kept.size == @stage_count() { return self }

  var places = List<Size>.filled(@stage_count(), 0)
  for place, stage in kept { places[stage] = place }
  for end in 0..@end_count { places.push(kept.size + end) }

  moves = kept.map(stage => @moves[stage].map(move => Term { ..move, stage: places[move.stage] }))
  Rates { start: kept.map(stage => @start[stage]), moves, end_count: @end_count }
}
