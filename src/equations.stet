// What a chain's mean and variance are, for claims to use. They're defined by the usual first-step
// equations, with nothing taken from the solver.
//
// A stage whose moves' rates add up to q lasts 1 / q on average, and then takes each move with the
// chance rate / q. So if `times` has the mean time that's left from each stage, and `squares` has
// the mean of its square, and both are 0 at the finish:
//
//     q * times[stage]   == 1                + the sum of rate * times[to]
//     q * squares[stage] == 2 * times[stage] + the sum of rate * squares[to]

part proofs/one_solution

import ./chain { Chain, leads_on, ways_in, ways_out }
import ./ratio {
  Ratio, associates, commutes, distributes, equal_ratios, identities, signs, undoes, whole,
}
import ./ways { Way, at, total_weight, weighted, weighted_shift }

pub spec fn has_mean(chain: Chain, mean: Ratio) -> Bool {
  any times: List<Ratio> { are_times(chain, times) and from_start(chain, times) == mean }
}

pub spec fn has_variance(chain: Chain, variance: Ratio) -> Bool {
  any times: List<Ratio> {
    any squares: List<Ratio> {
      are_times(chain, times)
        and are_squares(chain, times, squares)
        and variance_from(chain, times, squares) == variance
    }
  }
}

pub spec fn are_times(chain: Chain, times: [Ratio]) -> Bool {
  times.size == chain.size() and every stage, moves in chain.stages {
    balances(ways_out(moves), times[stage], whole(1), times)
  }
}

pub spec fn are_squares(chain: Chain, times: [Ratio], squares: [Ratio]) -> Bool {
  squares.size == chain.size() and every stage, moves in chain.stages {
    balances(ways_out(moves), squares[stage], whole(2).times(at(times, stage)), squares)
  }
}

// One stage's equation, where `here` is its own item of `values`.
pub spec fn balances(moves: [Way], here: Ratio, gain: Ratio, values: [Ratio]) -> Bool {
  total_weight(moves).times(here) == gain.plus(weighted(moves, values))
}

// The average over the stages that the chain can begin in.
pub spec fn from_start(chain: Chain, values: [Ratio]) -> Ratio {
  weighted(ways_in(chain.start), values)
}

pub spec fn variance_from(chain: Chain, times: [Ratio], squares: [Ratio]) -> Ratio {
  mean = from_start(chain, times)
  from_start(chain, squares).minus(mean.times(mean))
}

// No other number meets the definition, so a claim that a chain has a mean says what the mean is.
pub proof fn has_one_mean(chain: Chain, a: Ratio, b: Ratio) {
  require has_mean(chain, a), has_mean(chain, b)

  claim a == b

  prove every x: List<Ratio> {
    every y: List<Ratio> {
      if are_times(chain, x) and are_times(chain, y) { x == y }
    }
  } by {
    one_list_of_times(chain, x, y)
  }
}

pub proof fn has_one_variance(chain: Chain, a: Ratio, b: Ratio) {
  require has_variance(chain, a), has_variance(chain, b)

  claim a == b

  prove every x: List<Ratio> {
    every y: List<Ratio> {
      if are_times(chain, x) and are_times(chain, y) { x == y }
    }
  } by {
    one_list_of_times(chain, x, y)
  }

  prove every times: List<Ratio> {
    every x: List<Ratio> {
      every y: List<Ratio> {
        if are_squares(chain, times, x) and are_squares(chain, times, y) { x == y }
      }
    }
  } by {
    one_list_of_squares(chain, times, x, y)
  }
}
