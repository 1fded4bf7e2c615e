// Covers a long stretch of time by repeated squaring. It's for a wait with both fast and slow
// stages, such as a millisecond and a month, which would take too many ticks one by one.

import ./poisson { negligible }
import ./problem { BeyondFloats }
import ./ticker { Chances, Ticker, boost }

// Over many more ticks than this, the chances that are dropped as negligible could add up to a
// wrong answer, even though they're boosted.
pub const longest_climb = 1e80

// `rungs[k]` has a row for each stage: the state that it leads to in the time of 2^k ticks. The
// chances of each state here add up to `boost`, and not to 1.
pub type Ladder { rungs: List<List<List<F64>>> }

pub fn Ladder.new() -> Ladder { Ladder { rungs: [] } }

// Returns the chances at the time when `mean` ticks are expected.
pub fn Ladder.after_ticks(edit self, ticker: Ticker, mean: F64) -> Chances fails BeyondFloats {
  chances = ticker.chances(@climb_for(ticker, min(mean, longest_climb)))
  if mean > longest_climb and chances.waiting >= negligible { fail BeyondFloats {} }
  chances
}

// Returns the state at that time. It takes the fraction of a tick directly, and then a rung for
// each bit of the whole ticks.
pub fn Ladder.climb_for(edit self, ticker: Ticker, mean: F64) -> List<F64> {
  var left = mean.floor(), level = 0
  var state = ticker.advance(ticker.start.map(chance => chance * boost), mean - left)
  while left > 0.0 {
    if level == @rungs.size { @add_rung(ticker) }

    // Every run is over within this rung's time, so any more time would change nothing.
    if @rungs[level].all(row => ticker.chances(row).waiting == 0.0) {
      return climb(state, @rungs[level])
    }

    if left.floor_mod(2.0) == 1.0 { state = climb(state, @rungs[level]) }
    left = (left / 2.0).floor()
    level += 1
  }

  state
}

fn Ladder.add_rung(edit self, ticker: Ticker) {
  rung = if @rungs.last() is some(last) {
    last.map(row => climb(row, last))
  } else {
    size = ticker.start.size
    List.filled_by(
      ticker.stage_count,
      stage => ticker.advance(List.filled_by(size, i => if i == stage { boost } else { 0.0 }), 1.0),
    )
  }

  @rungs.push(rung)
}

// Returns the state that this one leads to, over one rung's time.
simd fn climb(state: [F64], rung: [List<F64>]) -> List<F64> {
  var next = List.filled(state.size, 0.0)
  for end in rung.size..state.size { next[end] = state[end] * boost }
  for stage, row in rung {
    chance = state[stage]
    if chance == 0.0 { continue }

    shares = row[..next.size]
    for i in 0..next.size { next[i] += chance * shares[i] }
  }

  // Each squaring would double an error in the total, until it drowned the slow stages' rates.
  scale = next.sum() / boost
  for edit chance in next {
    chance = if chance < negligible * scale { 0.0 } else { chance / scale }
  }

  next
}
