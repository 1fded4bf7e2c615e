// Why a sequence's mean is the sum of its means. The time that's left from a stage is what's left
// of its own part, plus the means of the later parts. Those times solve the sequence's equations.

part of serial

// A stage's moves, once its part of `size` stages has been put at `offset`.
spec fn redirected(moves: [Way], size: Int, offset: Int, exits: [Way]) -> [Way] {
  last = moves.last() else return []
  redirected(moves[..moves.size - 1], size, offset, exits)
    + redirected_one(last, size, offset, exits)
}

spec fn redirected_one(move: Way, size: Int, offset: Int, exits: [Way]) -> [Way] {
  if move.to < size {
    [Way { to: offset + move.to, weight: move.weight }]
  } else {
    moved(exits, 0, move.weight)
  }
}

// Whether the part's stages are at `offset`, and take one of the exits where they'd have finished.
spec fn holds_part(stages: [List<Move>], offset: Int, part: Chain, exits: [Way]) -> Bool {
  0 <= offset and offset + part.size() <= stages.size and every stage, moves in part.stages {
    ways_out(stages[offset + stage]) == redirected(ways_out(moves), part.size(), offset, exits)
  }
}

// Whether the first `count` parts are in their places, and each leads on to the next.
spec fn holds_parts(stages: [List<Move>], parts: [read Chain], count: Int) -> Bool {
  count <= parts.size and every i in 0..count {
    holds_part(stages, offset_of(parts, i), parts[i], entrance(parts, i + 1))
  }
}

spec fn offset_of(parts: [read Chain], index: Int) -> Int {
  require 0 <= index <= parts.size

  parts[..index].sum(part => part.size())
}

// The ways into a part, or to the finish if it's the one after the last.
spec fn entrance(parts: [read Chain], index: Int) -> [Way] {
  opaque

  require 0 <= index <= parts.size

  offset = offset_of(parts, index)
  if index == parts.size { return [Way { to: offset, weight: whole(1) }] }
  shifted(ways_in(parts[index].start), offset)
}

spec fn shifted(ways: [Way], offset: Int) -> [Way] {
  ways.map(way => Way { to: offset + way.to, weight: way.weight })
}

proof fn means_add_up(chain: Chain, parts: [read Chain], means: [Ratio]) {
  require parts.size > 0, chain.start == parts[0].start
  require chain.size() == offset_of(parts, parts.size), holds_parts(chain.stages, parts, parts.size)

  claim if have_means(parts, means) { has_mean(chain, sum(means)) }

  if have_means(parts, means) {
    times_exist(parts, means, parts.size)
    prove every own: List<List<Ratio>> {
      if have_times(parts, means, own, parts.size) { has_mean(chain, sum(means)) }
    } by {
      times_add_up(chain, parts, means, own)
    }
  }
}

// Whether `own` has the times of each of the first `count` parts, taken alone.
spec fn have_times(parts: [read Chain], means: [Ratio], own: [List<Ratio>], count: Int) -> Bool {
  own.size == count <= parts.size and means.size == parts.size and every i, times in own {
    are_times(parts[i], times) and from_start(parts[i], times) == means[i]
  }
}

proof fn times_exist(parts: [read Chain], means: [Ratio], count: Int) {
  require have_means(parts, means), 0 <= count <= parts.size, parts.size <= Size.max_items()
  decreases count

  claim any own: List<List<Ratio>> { have_times(parts, means, own, count) }

  if count == 0 {
    prove have_times(parts, means, [], 0)
  } else {
    last = count - 1
    times_exist(parts, means, last)
    prove every own: List<List<Ratio>> {
      every times: List<Ratio> {
        if have_times(parts, means, own, last)
            and are_times(parts[last], times)
            and from_start(parts[last], times) == means[last] {
          have_times(parts, means, own + [times], count)
        }
      }
    }
  }
}

// The times that are left from the stages of this part and the later ones.
spec fn times_from(own: [List<Ratio>], means: [Ratio], index: Int) -> [Ratio] {
  require 0 <= index <= own.size == means.size
  decreases own.size - index

  if index == own.size { return [] }
  own[index].map(time => time.plus(sum(means[index + 1..]))) + times_from(own, means, index + 1)
}

proof fn size_of_times(parts: [read Chain], means: [Ratio], own: [List<Ratio>], index: Int) {
  require have_times(parts, means, own, parts.size), 0 <= index <= parts.size
  decreases parts.size - index

  claim offset_of(parts, index) + times_from(own, means, index).size == offset_of(parts, parts.size)

  if index < parts.size { size_of_times(parts, means, own, index + 1) }
}

proof fn times_add_up(chain: Chain, parts: [read Chain], means: [Ratio], own: [List<Ratio>]) {
  require parts.size > 0, chain.start == parts[0].start, have_times(parts, means, own, parts.size)
  require chain.size() == offset_of(parts, parts.size), holds_parts(chain.stages, parts, parts.size)

  claim has_mean(chain, sum(means))

  times = times_from(own, means, 0)
  size_of_times(parts, means, own, 0)
  later_parts_balance(chain, parts, means, own, times, 0)

  // These times are the solution that `has_mean` asks for.
  prove are_times(chain, times) and from_start(chain, times) == sum(means)
}

proof fn later_parts_balance(
  chain: Chain,
  parts: [read Chain],
  means: [Ratio],
  own: [List<Ratio>],
  times: [Ratio],
  index: Int,
) {
  require have_times(parts, means, own, parts.size), holds_parts(chain.stages, parts, parts.size)
  require 0 <= index <= parts.size, times.size == chain.size() == offset_of(parts, parts.size)
  require offset_of(parts, index) <= times.size
  require times[offset_of(parts, index)..] == times_from(own, means, index)
  decreases parts.size - index

  claim total_weight(entrance(parts, index)) == whole(1)
  claim weighted(entrance(parts, index), times) == sum(means[index..])
  claim every stage in offset_of(parts, index)..times.size {
    balances(ways_out(chain.stages[stage]), times[stage], whole(1), times)
  }

  offset = offset_of(parts, index)
  if index == parts.size {
    weighted_of_one(Way { to: offset, weight: whole(1) }, times)
    identities(whole(1))
  } else {
    (part, later) = (parts[index], sum(means[index + 1..]))
    prove times[offset..]
      == own[index].map(time => time.plus(later)) + times_from(own, means, index + 1)
    later_parts_balance(chain, parts, means, own, times, index + 1)

    part_balances(chain, offset, part, entrance(parts, index + 1), own[index], times)
  }
}

// Whether the times at `offset` are a part's own, plus the mean time after its exits.
spec fn adds_later_time(times: [Ratio], offset: Int, own: [Ratio], exits: [Way]) -> Bool {
  total_weight(exits) == whole(1)
    and every i, time in own { at(times, offset + i) == time.plus(weighted(exits, times)) }
}

proof fn part_balances(
  chain: Chain,
  offset: Int,
  part: Chain,
  exits: [Way],
  own: [Ratio],
  times: [Ratio],
) {
  spec start = shifted(ways_in(part.start), offset)

  require holds_part(chain.stages, offset, part, exits), are_times(part, own)
  require times.size == chain.size(), adds_later_time(times, offset, own, exits)

  claim total_weight(start) == whole(1)
  claim weighted(start, times) == from_start(part, own).plus(weighted(exits, times))
  claim every stage in offset..offset + part.size() {
    balances(ways_out(chain.stages[stage]), times[stage], whole(1), times)
  }

  later = weighted(exits, times)
  inside_is_shifted(ways_in(part.start), part.size(), offset, exits)
  redirected_sums(ways_in(part.start), offset, exits, own, times)
  identities(later)
  prove every stage in offset..offset + part.size() {
    balances(ways_out(chain.stages[stage]), times[stage], whole(1), times)
  } by {
    moves = ways_out(part.stages[stage - offset])
    redirected_sums(moves, offset, exits, own, times)
    distributes(total_weight(moves), own[stage - offset], later)
    associates(whole(1), weighted(moves, own), total_weight(moves).times(later))
  }
}

proof fn inside_is_shifted(ways: [Way], size: Int, offset: Int, exits: [Way]) {
  require every way in ways { way.to < size }

  claim redirected(ways, size, offset, exits) == shifted(ways, offset)

  if ways.size > 0 {
    inside_is_shifted(ways[..ways.size - 1], size, offset, exits)
  }
}

// Redirecting keeps a stage's rate, and adds the later time to wherever it leads.
proof fn redirected_sums(ways: [Way], offset: Int, exits: [Way], own: [Ratio], times: [Ratio]) {
  spec (new, later) = (redirected(ways, own.size, offset, exits), weighted(exits, times))

  require adds_later_time(times, offset, own, exits), every way in ways { way.to >= 0 }

  claim total_weight(new) == total_weight(ways)
  claim weighted(new, times) == weighted(ways, own).plus(total_weight(ways).times(later))

  identities(later)
  identities(whole(0))
  if ways.last() is some(last) {
    (rest, weight) = (ways[..ways.size - 1], last.weight)
    (before, piece) =
      (redirected(rest, own.size, offset, exits), redirected_one(last, own.size, offset, exits))
    redirected_sums(rest, offset, exits, own, times)
    redirected_one_sums(last, offset, exits, own, times)
    total_of_joined(before, piece)
    weighted_of_joined(before, piece, times)
    distributes(weight, at(own, last.to), later)
    distributes(total_weight(rest), weight, later)
    regroups(
      weighted(rest, own),
      total_weight(rest).times(later),
      weight.times(at(own, last.to)),
      weight.times(later),
    )
  }
}

proof fn redirected_one_sums(way: Way, offset: Int, exits: [Way], own: [Ratio], times: [Ratio]) {
  spec (new, later) = (redirected_one(way, own.size, offset, exits), weighted(exits, times))

  require adds_later_time(times, offset, own, exits), way.to >= 0

  claim total_weight(new) == way.weight
  claim weighted(new, times) == way.weight.times(at(own, way.to).plus(later))

  if way.to < own.size {
    total_of_one(new[0])
    weighted_of_one(new[0], times)
  } else {
    total_of_moved(exits, 0, way.weight)
    weighted_of_scaled(exits, way.weight, times)
    identities(way.weight)
    identities(later)
  }
}
