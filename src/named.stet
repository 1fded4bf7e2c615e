// Networks as a user describes them, with a name for each stage.

import graph { Graph }

import ./chain { Chain, Entry, Move, is_certain, leads_on, ways_in }
import ./fraction { Fraction }
import ./problem { Invalid, Trapped, check_chance }
import ./ways { total_ignores_stages, total_weight }

// The chance of going to the stage that has this name.
pub data Branch { to: Text, chance: Fraction = Fraction(1) }

// A stage lasts 1 / rate on average, and then takes one of its branches. With whatever chance they
// leave over, the wait finishes. A stage whose rate is 0 never ends.
pub data Stage { name: Text, rate: Fraction, next: List<Branch> = [] }

pub fn to_chain(start: [Branch], stages: [Stage]) -> Chain fails Invalid | Trapped {
  claim if succeeds { result.size() <= stages.size }

  var numbers = Map<Text, Size>()
  for number, stage in stages {
    if numbers.has(stage.name) { fail Invalid.duplicate_stage(stage.name) }
    numbers[stage.name] = number
  }

  entries = resolve(start, numbers)
  certainty = total_chance(entries)
  if certainty != Fraction(1) { fail Invalid.start_is_not_one(certainty) }

  moves = stages.map(stage => moves_of(stage, numbers))
  order = forward_order(entries, moves) catch TrappedAt(trap) {
    fail Trapped { stage: stages[trap.stage].name }
  }

  if order.size > stages.size { panic("no stage is in the order twice") }
  renumber(entries, moves, order)
}

// Looks up the branches' stages, and leaves out those that are never taken. Branches to the same
// stage become one.
fn resolve(branches: [Branch], numbers: Map<Text, Size>) -> List<Entry> {
  var chances = Map<Size, Fraction>()
  for branch in branches {
    check_chance(branch.chance)
    stage = numbers.get(branch.to) else fail Invalid.unknown_stage(branch.to)
    if branch.chance.is_positive() {
      edit sum = chances.get_or_insert(stage, Fraction(0))
      sum = sum.add(branch.chance)
    }
  }

  chances.map((stage, chance) => Entry { stage, chance })
}

fn total_chance(entries: [Entry]) -> Fraction {
  claim result.value() == total_weight(ways_in(entries))

  var sum = Fraction(0)
  for done, entry in entries {
    invariant sum.value() == total_weight(ways_in(entries)[..done])

    sum = sum.add(entry.chance)
  }

  sum
}

fn moves_of(stage: Stage, numbers: Map<Text, Size>) -> List<Move> {
  if stage.rate.is_negative() { fail Invalid.negative_rate(stage.name) }

  var ways = resolve(stage.next, numbers)
  left_over = Fraction(1).sub(total_chance(ways))
  if left_over.is_negative() { fail Invalid.branches_exceed_one(stage.name) }
  if left_over.is_positive() { ways.push(Entry { stage: numbers.size, chance: left_over }) }

  if stage.rate.is_zero() { return [] }
  ways.map(way => Move { to: way.stage, rate: stage.rate.mul(way.chance) })
}

data TrappedAt { stage: Size }

// Returns the stages that can be entered, in an order where each has a move to a later one or to
// the finish. Only a move that's part of a loop goes backward, which keeps the solver's work small.
fn forward_order(start: [Entry], stages: [List<Move>]) -> List<Int> {
  finish = stages.size
  var links = Graph.of(stages, (edit edges, moves) => {
    for move in moves { edges.add(move.to) }
  })

  links.end_node()

  // allow(slow-guard): it looks at each start once, as the search does anyway.
  is_entered = links.reached(start.map(entry => entry.stage))
  can_finish = links.reversed().reached([finish])

  // A group has a higher label than those that it leads to. So the stage that's named is in the
  // trap itself, where the mistake is, and not just on the way there.
  groups = links.strongly_connected_components().labels
  trapped = List
    .filled_by(finish, stage => stage)
    .filter(stage => is_entered[stage] and not can_finish[stage])
  if trapped.min_by(stage => groups[stage]) is some(stage) { fail TrappedAt { stage } }

  nearest_first = links.reversed().reachable([finish]).map(stage => Int(stage))
  nearest_first
    .filter(stage => stage != finish and is_entered[stage])
    .sorted_by(stage => groups[stage])
    .reversed()
}

// Keeps just the stages in `order`, and numbers them by their places in it.
fn renumber(start: [Entry], stages: [List<Move>], order: [Int]) -> Chain {
  proved require is_certain(start)

  claim result.size() == order.size

  var places = List<Size>.filled(stages.size + 1, order.size)
  for place, stage in order { places[stage] = place }

  entries = start.map(entry => Entry { ..entry, stage: places[entry.stage] })
  moves = order.map(stage => stages[stage].map(move => Move { ..move, to: places[move.to] }))
  if not is_chain(entries, moves) { panic("the order leads every stage to the finish") }
  proof total_ignores_stages(ways_in(entries), ways_in(start))
  Chain(entries, moves)
}

fn is_chain(start: [Entry], stages: [List<Move>]) -> Bool {
  claim if result {
    0 < start.size <= stages.size and every entry in start { entry.stage < stages.size }
  }

  claim if result {
    every stage, moves in stages { leads_on(moves, stage, stages.size) }
  }

  for stage, moves in stages {
    if moves.any(move => move.to > stages.size) or moves.all(move => move.to <= stage) {
      return false
    }
  }

  0 < start.size <= stages.size and start.all(entry => entry.stage < stages.size)
}
