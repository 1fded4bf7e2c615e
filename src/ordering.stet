// Makes a chain of stages that are numbered in any order, or finds the trap that rules it out.

import graph { Graph }

import ./chain { Chain, Entry, Move, is_certain, leads_on, ways_in }
import ./ways { total_ignores_stages }

pub data TrappedAt { stage: Size }

// Which stages a chain keeps: all of them, or just those that a run can enter.
pub type Kept = all | entered

pub fn ordered_chain(start: [Entry], stages: [List<Move>], kept: Kept) -> Chain fails TrappedAt {
  proved require is_certain(start)

  claim if succeeds { result.size() <= stages.size }
  claim if succeeds and kept is :all { result.size() == stages.size }

  starts = match kept {
    :all => List<Int>.filled_by(stages.size, stage => stage)
    :entered => start.map(entry => Int(entry.stage))
  }

  order = forward_order(starts, stages)
  if order.size > stages.size { panic("no stage is in the order twice") }
  if kept is :all and order.size < stages.size { panic("every stage is in the order") }
  renumber(start, stages, order)
}

// Returns the stages that the `starts` lead to, in an order where each has a move to a later one or
// to the finish. Only a move that's part of a loop goes backward, which keeps the solver's work
// small.
fn forward_order(starts: [Int], stages: [List<Move>]) -> List<Int> {
  finish = stages.size
  links = links_of(stages)

  // allow(slow-guard): it looks at each start once, as the search does anyway.
  is_entered = links.reached(starts)
  can_finish = links.reversed().reached([finish])

  // A group has a higher label than those that it leads to. So the stage that's named is in the
  // trap itself, where the mistake is, and not just on the way there.
  groups = links.strongly_connected_components().labels
  trapped = List
    .filled_by(finish, stage => stage)
    .filter(stage => is_entered[stage] and not can_finish[stage])
  if trapped.min_by(stage => groups[stage]) is some(stage) { fail TrappedAt { stage } }

  nearest_first = links.reversed().reachable([finish]).map(stage => Int(stage))
  nearest_first
    .filter(stage => stage != finish and is_entered[stage])
    .sorted_by(stage => groups[stage])
    .reversed()
}

// Returns the stages that a run can get to, in order.
pub fn entered_stages(chain: Chain) -> List<Size> {
  // allow(slow-guard): as above.
  is_entered = links_of(chain.stages).reached(chain.start.map(entry => entry.stage))

  var entered = List<Size>()
  for stage in 0..chain.size() {
    if is_entered[stage] { entered.push(stage) }
  }

  entered
}

// The finish is the last node.
fn links_of(stages: [List<Move>]) -> Graph {
  claim result.node_count == stages.size + 1

  var links = Graph.of(stages, (edit edges, moves) => {
    for move in moves { edges.add(move.to) }
  })

  links.end_node()
  links
}

// Keeps just the stages in `order`, and numbers them by their places in it.
fn renumber(start: [Entry], stages: [List<Move>], order: [Int]) -> Chain {
  proved require is_certain(start)

  claim result.size() == order.size

  var places = List<Size>.filled(stages.size + 1, order.size)
  for place, stage in order { places[stage] = place }

  entries = start.map(entry => Entry { ..entry, stage: places[entry.stage] })
  moves = order.map(stage => stages[stage].map(move => Move { ..move, to: places[move.to] }))
  if not is_chain(entries, moves) { panic("the order leads every stage to the finish") }
  proof total_ignores_stages(ways_in(entries), ways_in(start))
  Chain(entries, moves)
}

fn is_chain(start: [Entry], stages: [List<Move>]) -> Bool {
  claim if result {
    0 < start.size <= stages.size and every entry in start { entry.stage < stages.size }
  }

  claim if result {
    every stage, moves in stages { leads_on(moves, stage, stages.size) }
  }

  for stage, moves in stages {
    if moves.any(move => move.to > stages.size) or moves.all(move => move.to <= stage) {
      return false
    }
  }

  0 < start.size <= stages.size and start.all(entry => entry.stage < stages.size)
}
