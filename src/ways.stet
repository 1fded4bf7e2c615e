// Weighted ways to go to a stage, for claims to use. They stand both for a chain's start, where the
// weights are chances, and for a stage's moves, where they're rates.

import ./ratio { Ratio, associates, distributes, identities, whole }

pub spec data Way { to: Int, weight: Ratio }

pub spec fn total_weight(ways: [Way]) -> Ratio {
  last = ways.last() else return whole(0)
  total_weight(ways[..ways.size - 1]).plus(last.weight)
}

// The same ways, with their stages `offset` further on and their weights times `factor`.
pub spec fn moved(ways: [Way], offset: Int, factor: Ratio) -> [Way] {
  ways.map(way => Way { to: offset + way.to, weight: factor.times(way.weight) })
}

pub proof fn total_of_one(way: Way) {
  claim total_weight([way]) == way.weight

  identities(way.weight)
}

pub proof fn total_of_joined(a: [Way], b: [Way]) {
  claim total_weight(a + b) == total_weight(a).plus(total_weight(b))

  identities(total_weight(a))
  if b.last() is some(last) {
    rest = b[..b.size - 1]
    total_of_joined(a, rest)
    prove (a + b)[..a.size + b.size - 1] == a + rest
    associates(total_weight(a), total_weight(rest), last.weight)
  }
}

pub proof fn total_of_moved(ways: [Way], offset: Int, factor: Ratio) {
  claim total_weight(moved(ways, offset, factor)) == factor.times(total_weight(ways))

  identities(factor)
  if ways.last() is some(last) {
    rest = ways[..ways.size - 1]
    total_of_moved(rest, offset, factor)
    prove moved(ways, offset, factor)[..ways.size - 1] == moved(rest, offset, factor)
    distributes(factor, total_weight(rest), last.weight)
  }
}

pub proof fn total_ignores_stages(a: [Way], b: [Way]) {
  require a.size == b.size, every i in 0..a.size { a[i].weight == b[i].weight }

  claim total_weight(a) == total_weight(b)

  if a.size > 0 { total_ignores_stages(a[..a.size - 1], b[..b.size - 1]) }
}
