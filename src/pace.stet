// What one tick does to a chain, on a clock that runs as fast as its fastest stage.

import ./arithmetic { Arithmetic }
import ./chain { Chain }
import ./fallible { Fallible }
import ./ordering { entered_stages }
import ./problem { checked_float, fits_in_float }
import ./rates { Rates, Term }
import ./wide { Wide }

// `leaving` and `arrivals` have an item for each stage, and then for each end.
pub data Pace {
  rate: F64,                         // Ticks in a unit of time.
  start: List<Wide>,                 // The chance of beginning in each stage.
  leaving: List<F64>,                // The chance of being left at a tick.
  arrivals: List<List<Term<Wide>>>,  // The stages that lead here, and their chances of doing so.
}

pub fn Pace.of_wait(chain: Chain) -> Pace { Pace(worth_ticking(Rates.of(chain), chain)) }

pub fn Pace.of_task(task: Fallible) -> Pace {
  Pace(worth_ticking(task.rates_with_two_ends(), task.chain))
}

fn Pace.new(rates: Rates<Wide>) -> Pace {
  stage_count = rates.stage_count()
  moves = List.filled_by(stage_count, from => moves_away(rates, from))
  speeds = moves.map(row => speed_of(row))
  fastest = fastest_of(speeds)

  var arrivals = List.filled(stage_count + rates.end_count, List<Term<Wide>>())
  for from, row in moves {
    for move in row {
      arrivals[move.stage].push(Term { stage: from, value: move.value.over(fastest) })
    }
  }

  Pace {
    rate: checked_float(fastest.to_float()),
    start: rates.start,
    leaving: speeds.map(speed => speed.over(fastest).to_float())
      + List.filled(rates.end_count, 0.0),
    arrivals,
  }
}

pub fn Pace.stage_count(self) -> Size { @start.size }

// A state has a chance for each stage and each end.
pub fn Pace.state_size(self) -> Size { @leaving.size }

// Returns a chain's rates without the stages that no run can enter. Those would add to the cost of
// each tick, and a fast one would add to their number.
fn worth_ticking(take rates: Rates<Wide>, chain: Chain) -> Rates<Wide> {
  entered = entered_stages(chain)
  if entered.size == chain.size() { return rates }

  // If no float can hold the entered stages' pace, one of the others has to set it after all.
  speeds = entered.map(stage => speed_of(moves_away(rates, stage)))
  if fits_in_float(fastest_of(speeds).to_float()) { rates.only(entered) } else { rates }
}

// A move back to the same stage changes nothing, so it needs no tick.
fn moves_away(rates: Rates<Wide>, from: Size) -> List<Term<Wide>> {
  rates.moves[from].filter(move => move.stage != from)
}

fn fastest_of(speeds: [Wide]) -> Wide {
  speeds.max_by(speed => speed.to_float()) else panic("a chain has a stage")
}

// Adds up the rates by halves. One by one, a hub's would be off by thousands of roundings, and a
// loop through it would gain or lose that much each time around.
fn speed_of(moves: [Term<Wide>]) -> Wide {
  require moves.size > 0

  if moves.size == 1 { return moves[0].value }
  half = moves.size / 2

  // allow(may-not-terminate): each call has half as many moves.
  speed_of(moves[..half]).plus(speed_of(moves[half..]))
}
