// A chain's numbers, in the type that an answer is to be worked out in.

import ./chain { Chain }
import ./fraction { Fraction }
import ./arithmetic { Arithmetic }

// An item of a sparse vector.
pub data Term<T: Arithmetic> { stage: Size, value: T }

// `start` has a chance for each stage, and `moves` has each stage's rates. As in a Chain, the
// number after the last stage is the finish.
pub data Rates<T: Arithmetic> { start: List<T>, moves: List<List<Term<T>>> }

pub fn exact(chain: Chain) -> Rates<Fraction> {
  var start = List.filled(chain.size(), Fraction(0))
  for entry in chain.start { start[entry.stage] = start[entry.stage].add(entry.chance) }

  moves = chain.stages.map(moves => moves.map(move => Term { stage: move.to, value: move.rate }))
  Rates { start, moves }
}
