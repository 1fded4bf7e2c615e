// The equations have only one solution. Of two solutions, take the last stage at which the first is
// furthest above the second. Each of its moves has to keep that gap, but one of them goes to a
// later stage. So that stage can only be the finish, where there's no gap.

part of equations

proof fn one_list_of_times(chain: Chain, a: [Ratio], b: [Ratio]) {
  claim if are_times(chain, a) and are_times(chain, b) { a == b }

  if are_times(chain, a) and are_times(chain, b) {
    one_solution(chain, chain.stages.map(_ => whole(1)), a, b)
  }
}

proof fn one_list_of_squares(chain: Chain, times: [Ratio], a: [Ratio], b: [Ratio]) {
  claim if are_squares(chain, times, a) and are_squares(chain, times, b) { a == b }

  if are_squares(chain, times, a) and are_squares(chain, times, b) {
    gains = range_list(0, chain.size()).map(stage => whole(2).times(at(times, stage)))
    one_solution(chain, gains, a, b)
  }
}

spec fn solves(chain: Chain, gains: [Ratio], values: [Ratio]) -> Bool {
  values.size == chain.size()
    and gains.size == chain.size()
    and every stage, moves in chain.stages {
      balances(ways_out(moves), values[stage], gains[stage], values)
    }
}

proof fn one_solution(chain: Chain, gains: [Ratio], a: [Ratio], b: [Ratio]) {
  require solves(chain, gains, a), solves(chain, gains, b)

  claim a == b

  never_above(chain, gains, a, b)
  never_above(chain, gains, b, a)
  prove every i in 0..a.size { a[i] == b[i] } by {
    equal_ratios(a[i].top, a[i].bottom, b[i].top, b[i].bottom)
  }
}

proof fn never_above(chain: Chain, gains: [Ratio], a: [Ratio], b: [Ratio]) {
  require solves(chain, gains, a), solves(chain, gains, b)

  claim every i in 0..a.size { a[i].compare(b[i]) <= 0 }

  finish = chain.size()
  gaps = range_list(0, finish + 1).map(i => at(a, i).minus(at(b, i)))
  stage = last_highest(gaps)
  gap = gaps[stage]
  slack = gaps.map(each => gap.minus(each))
  prove every i in 0..finish + 1 {
    at(a, i).plus(slack[i]) == at(b, i).plus(gap) and slack[i].top.sign() == gap.compare(gaps[i])
  } by {
    slack_fills_gap(at(a, i), at(b, i), gap)
  }

  if stage < finish {
    moves = ways_out(chain.stages[stage])
    prove leads_on(chain.stages[stage], stage, finish)
    undoes(a[stage], b[stage])
    no_slack(moves, gains[stage], b[stage], gap, a, b, slack)
    weighted_is_positive(moves, slack)
  }

  prove stage == finish
  signs(whole(0), whole(0))
  prove gap.top == 0
  prove every i in 0..a.size { a[i].compare(b[i]) <= 0 } by {
    signs(a[i], b[i])
    prove gap.compare(gaps[i]) >= 0
  }
}

spec fn last_highest(numbers: [Ratio]) -> Int {
  opaque

  require numbers.size > 0

  claim 0 <= result < numbers.size
  claim every i, number in numbers { numbers[result].compare(number) >= Int(i > result) }

  last = numbers.size - 1
  if last == 0 { return 0 }
  best = last_highest(numbers[..last])
  if numbers[best].compare(numbers[last]) > 0 { return best }
  prove every i in 0..last { numbers[last].compare(numbers[i]) >= 0 } by {
    order_is_transitive(numbers[last], numbers[best], numbers[i])
  }

  last
}

proof fn order_is_transitive(x: Ratio, y: Ratio, z: Ratio) {
  require x.compare(y) >= 0, y.compare(z) >= 0

  claim x.compare(z) >= 0
}

proof fn slack_fills_gap(a: Ratio, b: Ratio, gap: Ratio) {
  spec slack = gap.minus(a.minus(b))

  claim a.plus(slack) == b.plus(gap) and slack.top.sign() == gap.compare(a.minus(b))

  signs(gap, a.minus(b))
  undoes(a, b)
  associates(slack, a.minus(b), b)
  commutes(a, slack)
}

// A stage at which two solutions are `gap` apart has no move to where they're closer.
proof fn no_slack(
  moves: [Way],
  gain: Ratio,
  here: Ratio,
  gap: Ratio,
  a: [Ratio],
  b: [Ratio],
  slack: [Ratio],
) {
  require balances(moves, here.plus(gap), gain, a), balances(moves, here, gain, b)
  require every way in moves {
    at(a, way.to).plus(at(slack, way.to)) == at(b, way.to).plus(gap)
  }

  claim weighted(moves, slack) == whole(0)

  (rate, left) = (total_weight(moves), gain.plus(weighted(moves, a)))
  weighted_shift(moves, a, slack, b, gap)
  distributes(rate, here, gap)
  associates(gain, weighted(moves, b), rate.times(gap))
  associates(gain, weighted(moves, a), weighted(moves, slack))
  undoes(weighted(moves, slack), left)
  undoes(whole(0), left)
  identities(left)
}

proof fn weighted_is_positive(ways: [Way], values: [Ratio]) {
  require every way in ways { way.weight.top > 0 and at(values, way.to).top >= 0 }

  claim weighted(ways, values).top >= 0
  claim if any way in ways { at(values, way.to).top > 0 } { weighted(ways, values).top > 0 }

  if ways.last() is some(last) {
    rest = ways[..ways.size - 1]
    weighted_is_positive(rest, values)
    signs(last.weight, at(values, last.to))
    signs(weighted(rest, values), last.weight.times(at(values, last.to)))
  }
}
