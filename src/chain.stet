// The network of numbered stages that every wait is made of.

import ./arithmetic { total }
import ./fraction { Fraction }
import ./ratio { whole }
import ./ways { Way, total_of_one, total_weight }

// The chance of beginning in a stage.
pub data Entry { stage: Size, chance: Fraction } where chance.is_positive()

// A way out of a stage. The stage ends at the sum of its moves' rates, and takes each move in
// proportion to its rate. A move to the number after the last stage finishes the wait.
pub data Move { to: Size, rate: Fraction } where rate.is_positive()

// Each stage has a move to a higher number. Following those moves leads to the finish, so no stage
// is trapped, and a combination can't lose that without failing its proof.
pub type Chain { pub readonly start: List<Entry>, pub readonly stages: List<List<Move>> }
  claim @start.size > 0 and every entry in @start { entry.stage < @stages.size }
  claim every stage, moves in @stages { leads_on(moves, stage, @stages.size) }
  claim is_certain(@start)

  // The starts of a race multiply as its stages do, so the stage limit has to hold them down too.
  claim @start.size <= @stages.size

// Whether the moves stay in the network, and one of them goes to a later stage or the finish.
pub spec fn leads_on(moves: [Move], stage: Int, finish: Int) -> Bool {
  (every move in moves { move.to <= finish }) and any move in moves { move.to > stage }
}

// Whether the chances add up to exactly 1.
pub spec fn is_certain(entries: [Entry]) -> Bool { total_weight(ways_in(entries)) == whole(1) }

pub spec fn ways_in(entries: [Entry]) -> [Way] {
  entries.map(entry => Way { to: entry.stage, weight: entry.chance.value() })
}

pub spec fn ways_out(moves: [Move]) -> [Way] {
  moves.map(move => Way { to: move.to, weight: move.rate.value() })
}

pub fn total_chance(entries: [Entry]) -> Fraction {
  claim result.value() == total_weight(ways_in(entries))

  var sum = Fraction(0)
  for done, entry in entries {
    invariant sum.value() == total_weight(ways_in(entries)[..done])

    sum = sum.add(entry.chance)
  }

  sum
}

pub fn surely(stage: Size) -> List<Entry> {
  claim ways_in(result) == [Way { to: stage, weight: whole(1) }]
  claim is_certain(result) by { total_of_one(Way { to: stage, weight: whole(1) }) }

  [Entry { stage, chance: Fraction(1) }]
}

pub fn Chain.new(take start: List<Entry>, take stages: List<List<Move>>) -> Chain {
  proved require start.size > 0 and every entry in start { entry.stage < stages.size }
  proved require every stage, moves in stages { leads_on(moves, stage, stages.size) }
  proved require is_certain(start)
  proved require start.size <= stages.size

  Chain { start, stages }
}

// The number of stages, which is also the number that stands for the finish.
pub fn Chain.size(self) -> Size { @stages.size }

// The rate at which a stage goes straight to the finish, which may be 0.
pub fn Chain.finish_rate(self, stage: Size) -> Fraction {
  total(@stages[stage].filter(move => move.to == @size()).map(move => move.rate))
}

// Returns stages that follow one another, and all end at the same rate.
pub fn erlang(count: Size, rate: Fraction) -> Chain {
  require count >= 1, rate.is_positive()

  claim result.size() == count and ways_in(result.start) == [Way { to: 0, weight: whole(1) }]
  claim every stage, moves in result.stages {
    ways_out(moves) == [Way { to: stage + 1, weight: rate.value() }]
  }

  var stages = List<List<Move>>()
  for stage in 0..count { stages.push([Move { to: stage + 1, rate }]) }
  Chain(surely(0), stages)
}
