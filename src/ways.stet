// Weighted ways to go to a stage, for claims to use. They stand both for a chain's start, where the
// weights are chances, and for a stage's moves, where they're rates.

import ./ratio { Ratio, associates, distributes, identities, regroups, whole }

pub spec data Way { to: Int, weight: Ratio }

pub spec fn total_weight(ways: [Way]) -> Ratio {
  last = ways.last() else return whole(0)
  total_weight(ways[..ways.size - 1]).plus(last.weight)
}

// The sum of each way's weight times the value of its stage.
pub spec fn weighted(ways: [Way], values: [Ratio]) -> Ratio {
  last = ways.last() else return whole(0)
  weighted(ways[..ways.size - 1], values).plus(last.weight.times(at(values, last.to)))
}

// A stage's value. The finish comes after the last stage, and its value is 0.
pub spec fn at(values: [Ratio], stage: Int) -> Ratio {
  if 0 <= stage < values.size { values[stage] } else { whole(0) }
}

// The same ways, with their stages `offset` further on and their weights times `factor`.
pub spec fn moved(ways: [Way], offset: Int, factor: Ratio) -> [Way] {
  ways.map(way => Way { to: offset + way.to, weight: factor.times(way.weight) })
}

pub proof fn total_of_one(way: Way) { claim total_weight([way]) == way.weight }

pub proof fn weighted_of_one(way: Way, values: [Ratio]) {
  claim weighted([way], values) == way.weight.times(at(values, way.to))

  identities(way.weight.times(at(values, way.to)))
}

pub proof fn total_of_joined(a: [Way], b: [Way]) {
  claim total_weight(a + b) == total_weight(a).plus(total_weight(b))

  identities(total_weight(a))
  if b.last() is some(last) {
    rest = b[..b.size - 1]
    total_of_joined(a, rest)
    associates(total_weight(a), total_weight(rest), last.weight)
  }
}

pub proof fn total_of_moved(ways: [Way], offset: Int, factor: Ratio) {
  claim total_weight(moved(ways, offset, factor)) == factor.times(total_weight(ways))

  identities(factor)
  if ways.last() is some(last) {
    rest = ways[..ways.size - 1]
    total_of_moved(rest, offset, factor)
    prove moved(ways, offset, factor)[..ways.size - 1] == moved(rest, offset, factor)
    distributes(factor, total_weight(rest), last.weight)
  }
}

pub proof fn weighted_of_joined(a: [Way], b: [Way], values: [Ratio]) {
  claim weighted(a + b, values) == weighted(a, values).plus(weighted(b, values))

  identities(weighted(a, values))
  if b.last() is some(last) {
    rest = b[..b.size - 1]
    weighted_of_joined(a, rest, values)
    associates(weighted(a, values), weighted(rest, values), last.weight.times(at(values, last.to)))
  }
}

pub proof fn weighted_of_scaled(ways: [Way], factor: Ratio, values: [Ratio]) {
  claim weighted(moved(ways, 0, factor), values) == factor.times(weighted(ways, values))

  identities(factor)
  if ways.last() is some(last) {
    rest = ways[..ways.size - 1]
    weighted_of_scaled(rest, factor, values)
    prove moved(ways, 0, factor)[..ways.size - 1] == moved(rest, 0, factor)
    associates(factor, last.weight, at(values, last.to))
    distributes(factor, weighted(rest, values), last.weight.times(at(values, last.to)))
  }
}

pub proof fn total_ignores_stages(a: [Way], b: [Way]) {
  require a.size == b.size, every i in 0..a.size { a[i].weight == b[i].weight }

  claim total_weight(a) == total_weight(b)

  if a.size > 0 { total_ignores_stages(a[..a.size - 1], b[..b.size - 1]) }
}

// An equation between the stages' values carries over to their weighted sums.
pub proof fn weighted_shift(ways: [Way], a: [Ratio], b: [Ratio], c: [Ratio], shift: Ratio) {
  require every way in ways {
    at(a, way.to).plus(at(b, way.to)) == at(c, way.to).plus(shift)
  }

  claim weighted(ways, a).plus(weighted(ways, b))
    == weighted(ways, c).plus(total_weight(ways).times(shift))

  identities(shift)
  if ways.last() is some(last) {
    (rest, weight) = (ways[..ways.size - 1], last.weight)
    (x, y, z) = (at(a, last.to), at(b, last.to), at(c, last.to))
    weighted_shift(rest, a, b, c, shift)
    distributes(weight, x, y)
    distributes(weight, z, shift)
    distributes(total_weight(rest), weight, shift)
    regroups(weighted(rest, a), weight.times(x), weighted(rest, b), weight.times(y))
    regroups(
      weighted(rest, c),
      weight.times(z),
      total_weight(rest).times(shift),
      weight.times(shift),
    )
  }
}
