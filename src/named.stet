// Networks as a user describes them, with a name for each stage.

import ./chain { Chain, Entry, Move, total_chance }
import ./fraction { Fraction }
import ./ordering { TrappedAt, ordered_chain }
import ./problem { Invalid, Trapped, check_chance }

// The chance of going to the stage that has this name.
pub data Branch { to: Text, chance: Fraction = Fraction(1) }

// A stage lasts 1 / rate on average, and then takes one of its branches. With whatever chance they
// leave over, the wait finishes. A stage whose rate is 0 never ends.
pub data Stage { name: Text, rate: Fraction, next: List<Branch> = [] }

pub fn to_chain(start: [Branch], stages: [Stage]) -> Chain fails Invalid | Trapped {
  claim if succeeds { result.size() <= stages.size }

  var numbers = Map<Text, Size>()
  for number, stage in stages {
    if numbers.has(stage.name) { fail Invalid.duplicate_stage(stage.name) }
    numbers[stage.name] = number
  }

  entries = resolve(start, numbers)
  certainty = total_chance(entries)
  if certainty != Fraction(1) { fail Invalid.start_is_not_one(certainty) }

  moves = stages.map(stage => moves_of(stage, numbers))
  ordered_chain(entries, moves, kept: :entered) catch TrappedAt(trap) {
    fail Trapped { stage: stages[trap.stage].name }
  }
}

// Looks up the branches' stages, and leaves out those that are never taken. Branches to the same
// stage become one.
fn resolve(branches: [Branch], numbers: Map<Text, Size>) -> List<Entry> {
  var chances = Map<Size, Fraction>()
  for branch in branches {
    check_chance(branch.chance)
    stage = numbers.get(branch.to) else fail Invalid.unknown_stage(branch.to)
    if branch.chance.is_positive() {
      edit sum = chances.get_or_insert(stage, Fraction(0))
      sum = sum.add(branch.chance)
    }
  }

  chances.map((stage, chance) => Entry { stage, chance })
}

fn moves_of(stage: Stage, numbers: Map<Text, Size>) -> List<Move> {
  if stage.rate.is_negative() { fail Invalid.negative_rate(stage.name) }

  var ways = resolve(stage.next, numbers)
  left_over = Fraction(1).sub(total_chance(ways))
  if left_over.is_negative() { fail Invalid.branches_exceed_one(stage.name) }
  if left_over.is_positive() { ways.push(Entry { stage: numbers.size, chance: left_over }) }

  if stage.rate.is_zero() { return [] }
  ways.map(way => Move { to: way.stage, rate: stage.rate.mul(way.chance) })
}
