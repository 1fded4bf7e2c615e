// How many ticks of a steady random clock fall in a stretch of time.

// Chances below this are treated as 0. That ends the tails, and keeps the loops clear of subnormal
// floats, which are slow.
pub const negligible = 1e-300

// `chances[i]` is the chance of exactly `first + i` ticks.
pub data Counts { first: Size, chances: List<F64> }

// Returns every count of ticks whose chance isn't negligible.
pub fn counts(mean: F64) -> Counts {
  likeliest = mean.to_int(0, Size.max_items()) else panic("that many ticks have been worked out")

  // Going outward from the likeliest count avoids exp(-mean), which underflows.
  var weights: List<F64> = [1.0], first = likeliest, weight = 1.0
  while first > 0 {
    weight *= F64(first) / mean
    if weight < negligible { break }
    weights.push(weight)
    first -= 1
  }

  weights.reverse()
  weight = mean / F64(likeliest + 1)
  while weight >= negligible {
    weights.push(weight)
    weight *= mean / F64(first + weights.size)
  }

  sum = weights.sum()
  Counts { first, chances: weights.map(each => each / sum) }
}

// Returns a count that there are all but surely more ticks than, without listing any. By Chernoff's
// bound, falling 38 standard deviations short has a chance below exp(-38^2 / 2).
pub fn fewest(mean: F64) -> F64 { mean.sqrt() * (mean.sqrt() - 38.0) }

// Returns the highest count whose chance isn't negligible.
pub fn most(mean: F64) -> Int {
  likely = counts(mean)
  likely.first + likely.chances.size - 1
}
