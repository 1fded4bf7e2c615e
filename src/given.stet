// The duration of just the runs that have one outcome.
//
// Among those runs, a stage lasts as long as ever, but each of its moves is likelier in proportion
// to the chance of the outcome after it (Doob's h-transform).

import ./chain { Chain, Entry, Move, is_certain, total_chance, ways_in }
import ./fallible { Fallible, Outcome }
import ./fraction { Fraction }
import ./ordering { ordered_chain }
import ./rates { Rates }
import ./solver { Solver }
import ./ways { moved, total_of_moved }

// The outcome has to be possible. Stages that no such run can be in are dropped.
pub fn duration_given(task: Fallible, outcome: Outcome) -> Chain {
  claim result.size() <= task.size()

  finish = task.size()
  endings = task.ending_rates(outcome)

  // The chance of the outcome from each stage. A sure one needs no solving, which can take minutes.
  chances = if task.always_ends_in(outcome) {
    List.filled(finish, Fraction(1))
  } else {
    Solver<Fraction>.new(Rates.of(task.chain)).gains_from_stages(endings)
  }

  stages = List.filled_by(finish, stage => {
    var moves = task.chain.stages[stage]
      .filter(move => move.to != finish and chances[move.to].is_positive())
      .map(move => Move { ..move, rate: move.rate.mul(chances[move.to].div(chances[stage])) })
    if endings[stage].is_positive() {
      moves.push(Move { to: finish, rate: endings[stage].div(chances[stage]) })
    }

    moves
  })

  start = in_proportion(
    task.chain.start
      .filter(entry => chances[entry.stage].is_positive())
      .map(entry => Entry { ..entry, chance: entry.chance.mul(chances[entry.stage]) })
  )

  ordered_chain(start, stages, kept: :entered) catch _ {
    panic("a stage is only entered if it can lead to the outcome")
  }
}

// Scales the chances so that they add up to 1.
fn in_proportion(entries: [Entry]) -> List<Entry> {
  claim is_certain(result)

  scale = Fraction(1).div(total_chance(entries))
  scaled = entries.map(entry => Entry { ..entry, chance: scale.mul(entry.chance) })
  prove ways_in(scaled) == moved(ways_in(entries), 0, scale.value())
  proof total_of_moved(ways_in(entries), 0, scale.value())
  scaled
}
