// Combinations that run one part at a time: sequences and retries. Each lays its parts' stages out
// in a row, and points the moves that finished a part at whatever comes next.

part proofs/sequence

import ./chain { Chain, Entry, Move, is_certain, leads_on, surely, ways_in, ways_out }
import ./equations { are_times, balances, from_start, has_mean }
import ./fraction { Fraction }
import ./ordering { ordered_chain }
import ./ratio { Ratio, associates, distributes, identities, regroups, sum, whole }
import ./ways {
  Way, at, moved, total_ignores_stages, total_of_joined, total_of_moved, total_of_one, total_weight,
  weighted, weighted_of_joined, weighted_of_one, weighted_of_scaled,
}

pub fn sequence(parts: [read Chain]) -> Chain {
  require parts.size > 0

  claim result.size() == parts.sum(part => part.size())
  claim every means: List<Ratio> {
    if have_means(parts, means) { has_mean(result, sum(means)) }
  } by {
    means_add_up(result, parts, means)
  }

  var layout = Layout { stages: [], finish: parts.sum(part => part.size()) }
  for index, part in parts {
    invariant layout.stages.size == parts[..index].sum(each => each.size())
    invariant layout.is_ordered() and holds_parts(layout.stages, parts, index)

    after = layout.stages.size + part.size()
    exits = if index + 1 < parts.size { start_at(parts[index + 1], after) } else { surely(after) }
    prove ways_in(exits) == entrance(parts, index + 1)
    layout.add(part, :same(exits))
  }

  Chain(parts[0].start, take layout.stages)
}

spec fn have_means(parts: [read Chain], means: [Ratio]) -> Bool {
  means.size == parts.size and every i, part in parts { has_mean(part, means[i]) }
}

// A sequence that may stop after any part. If part i ends from some stage, then `onward[i][stage]`
// is the chance that the next part follows.
pub fn stoppable_sequence(parts: [read Chain], onward: [List<Fraction>]) -> Chain {
  require parts.size == onward.size + 1

  claim result.size() == parts.sum(part => part.size())

  finish = parts.sum(part => part.size())
  var layout = Layout { stages: [], finish }
  for index, chances in onward {
    invariant layout.stages.size == parts[..index].sum(each => each.size())
    invariant layout.is_ordered()

    next = start_at(parts[index + 1], layout.stages.size + parts[index].size())
    layout.add(parts[index], :by_stage(chances, next))
  }

  layout.add(parts[onward.size], :same(surely(finish)))
  Chain(parts[0].start, take layout.stages)
}

// Repeats the attempt until one succeeds. It doesn't call `repeat`, which only checks as it runs
// that every stage leads to the finish. Here a stage that can fail can also succeed, so that's
// proved.
pub fn retry(attempt: Chain, failure: Fraction, pause: read Chain?) -> Chain {
  require Fraction(1).sub(failure).is_positive()

  claim result.size() == attempt.size() + size_of(pause)

  exits = going_on(failure, after_failure(attempt, pause), attempt.size() + size_of(pause))
  (start, layout) = lay_out_loop(attempt, :same(exits), pause)
  Chain(start, take layout.stages)
}

// The same as `retry`, where `failures` has a chance for each stage that the attempt may end from.
// Some run of the attempt has to be able to succeed.
pub fn repeat(attempt: Chain, failures: [Fraction], pause: read Chain?) -> Chain {
  claim result.size() == attempt.size() + size_of(pause)

  (start, layout) = lay_out_loop(attempt, :by_stage(failures, after_failure(attempt, pause)), pause)

  // A stage that can only fail now only leads back, so the stages need new numbers. Those that are
  // never entered still count.
  ordered_chain(start, layout.stages, kept: :all) catch _ {
    panic("every stage leads to success or to a new attempt")
  }
}

// Returns a loop's start and its stages. The pause is laid out first, so that it leads on to the
// attempt and only a failure goes back.
fn lay_out_loop(attempt: Chain, exits: Exits, pause: read Chain?) -> (List<Entry>, Layout) {
  start = start_at(attempt, size_of(pause))
  var layout = Layout { stages: [], finish: attempt.size() + size_of(pause) }
  if pause is some(part) { layout.add(part, :same(start)) }
  layout.add(attempt, exits)
  (start, layout)
}

// A failure goes back to whichever part of the loop is laid out first.
fn after_failure(attempt: Chain, pause: read Chain?) -> [Entry] {
  if pause is some(part) { part.start } else { attempt.start }
}

// Repeats the attempt until one succeeds or `count` have been made.
pub fn retry_up_to(count: Size, attempt: Chain, failure: Fraction, pause: read Chain?) -> Chain {
  require count >= 1

  claim result.size() == count * attempt.size() + (count - 1) * size_of(pause)

  round = attempt.size() + size_of(pause)
  finish = (count - 1) * round + attempt.size()
  var layout = Layout { stages: [], finish }
  for made in 0..count - 1 {
    invariant layout.stages.size == made * round and layout.finish == finish
    invariant layout.is_ordered()

    after = layout.stages.size + attempt.size()
    again = if pause is some(part) { start_at(part, after) } else { start_at(attempt, after) }
    exits = going_on(failure, again, finish)
    layout.add(attempt, :same(exits))
    if pause is some(part) {
      layout.add(part, :same(start_at(attempt, after + part.size())))
    }
  }

  layout.add(attempt, :same(surely(finish)))
  Chain(attempt.start, take layout.stages)
}

pub fn size_of(pause: read Chain?) -> Size {
  if pause is some(part) { part.size() } else { 0 }
}

// Where a part's runs go when it would have finished. Either every stage has the `same` exits, or
// each has its own chance of going on to the entries, and otherwise finishes the whole.
type Exits = same([Entry]) | by_stage([Fraction], [Entry])

// Whether the exits stay in the chain, and each stage has one that goes past the part's `end`.
spec fn Exits.lead_on(self, end: Int, finish: Int) -> Bool {
  match self {
    :same(exits) => (every exit in exits { exit.stage <= finish })
      and any exit in exits { exit.stage >= end }
    :by_stage(_, next) => next.size > 0 and every entry in next { end <= entry.stage <= finish }
  }
}

// The first stages of a chain that will have `finish` of them.
type Layout { stages: List<List<Move>>, finish: Size }

// This is what a Chain needs of its stages.
spec fn Layout.is_ordered(self) -> Bool {
  every stage, moves in @stages { leads_on(moves, stage, @finish) }
}

// Adds a part's stages, which take one of the exits where the part would have finished.
fn Layout.add(edit self, part: Chain, exits: Exits) {
  spec stays_ordered =
    (old self).is_ordered() and exits.lead_on(old @stages.size + part.size(), old @finish)

  claim @stages.size == old @stages.size + part.size() and @finish == old @finish
  claim every i, moves in old @stages { @stages[i] == moves }
  claim if stays_ordered { @is_ordered() }
  claim if exits is :same(entries) {
    holds_part(@stages, old @stages.size, part, ways_in(entries))
  }

  (size, offset) = (part.size(), @stages.size)
  for stage, moves in part.stages {
    invariant @stages.size == offset + stage and @finish == old @finish
    invariant if stays_ordered { @is_ordered() }

    // The part's stages so far are as `holds_part` wants them, which a sequence's mean rests on.
    invariant if exits is :same(entries) {
      every i in 0..stage {
        ways_out(@stages[offset + i])
          == redirected(ways_out(part.stages[i]), size, offset, ways_in(entries))
      }
    }

    placed = match exits {
      :same(entries) => redirect(moves, size, offset, entries)
      :by_stage(onward, next) =>
        redirect(moves, size, offset, exits_of(moves, size, onward[stage], next, @finish))
    }

    prove leads_on(moves, stage, size)
    prove if stays_ordered { leads_on(placed, offset + stage, @finish) }
    @stages.push(placed)
  }
}

// The exits of one stage. Most stages can't finish their part, and are spared the work of listing
// every way into the next one.
fn exits_of(
  moves: [Move],
  size: Size,
  onward: Fraction,
  next: [Entry],
  finish: Size,
) -> List<Entry> {
  claim every exit in result {
    exit.stage == finish or any entry in next { entry.stage == exit.stage }
  }

  claim if next.size > 0 and moves.any(move => move.to == size) { result.size > 0 }

  if moves.any(move => move.to == size) { going_on(onward, next, finish) } else { [] }
}

// The moves of a stage, once its part of `size` stages has been put at `offset`.
fn redirect(moves: [Move], size: Size, offset: Size, exits: [Entry]) -> List<Move> {
  claim every new in result {
    new.to < offset + size or any exit in exits { exit.stage == new.to }
  }

  claim every move in moves {
    if move.to < size {
      any new in result { new.to == offset + move.to }
    } else {
      every exit in exits {
        any new in result { new.to == exit.stage }
      }
    }
  }

  claim ways_out(result) == redirected(ways_out(moves), size, offset, ways_in(exits))

  var found = List<Move>()
  for done, move in moves {
    invariant ways_out(found) == redirected(ways_out(moves)[..done], size, offset, ways_in(exits))

    if move.to < size {
      found.push(Move { ..move, to: offset + move.to })
    } else {
      found.append(share_out(move.rate, exits))
    }
  }

  found
}

fn share_out(rate: Fraction, exits: [Entry]) -> List<Move> {
  claim result.size == exits.size
  claim every i, exit in exits { result[i].to == exit.stage }
  claim ways_out(result) == moved(ways_in(exits), 0, rate.value())

  exits.map(exit => Move { to: exit.stage, rate: rate.mul(exit.chance) })
}

// How a part begins, if its first stage has the number `offset`.
fn start_at(part: Chain, offset: Size) -> List<Entry> {
  claim result.size == part.start.size
  claim every entry in result { offset <= entry.stage < offset + part.size() }
  claim ways_in(result) == shifted(ways_in(part.start), offset)
  claim is_certain(result) by { total_ignores_stages(ways_in(result), ways_in(part.start)) }

  part.start.map(entry => Entry { ..entry, stage: offset + entry.stage })
}

// The exits of a part that goes on to `next` with this chance, and otherwise finishes.
fn going_on(chance: Fraction, next: [Entry], finish: Size) -> List<Entry> {
  claim every exit in result {
    exit.stage == finish or any entry in next { entry.stage == exit.stage }
  }

  claim if next.size > 0 { result.size > 0 }

  var exits = List<Entry>()
  if chance.is_positive() {
    exits = next.map(entry => Entry { ..entry, chance: chance.mul(entry.chance) })
  }

  stopping = Fraction(1).sub(chance)
  if stopping.is_positive() { exits.push(Entry { stage: finish, chance: stopping }) }
  exits
}
