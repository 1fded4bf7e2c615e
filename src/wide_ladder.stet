// Covers a long stretch of time by repeated squaring, as a Ladder does, but with chances that don't
// underflow.

import ./arithmetic { Arithmetic, shares_of }
import ./rates { Term }
import ./wide { Wide }
import ./wide_ticker { WideTicker }

// Once the chance of still running is below 2 to this power, the slowest way to run has lasted some
// 1e17 of its own lifetimes. More time would change the time left by less than rounding does.
const steady_power = -(1 << 57)

// This is far enough below that for a chance to be dropped.
const lowest_power = -(1 << 60)

type Power = Int where lowest_power <= it <= 2

// A state whose chances are each digits * 2^power, and add up to 1. Vector instructions can add
// these up, which they can't do with Wides.
data Row {
  digits: List<F64>,  // Each is 0, or from 0.5 to 1.
  powers: List<Power>,
  first: Size,  // The chances before this one are 0.
}

// Returns the state after the time in which `mean` ticks are expected.
pub fn advance(ticker: WideTicker, start: [Term<Wide>], mean: Wide) -> List<Wide> {
  levels = max(mean.frexp().1, 0)
  shortest = mean.times(Wide.from_float(1.0, shift: -levels))

  // The rung has a row for each stage: the state that it leads to in the time covered so far.
  var rung = List.filled_by(ticker.stage_count(), stage => {
    Row.of(ticker.advance([Term { stage, value: Wide.whole(1) }], shortest))
  })

  begun = Row.of(ticker.advance(start, Wide.whole(0)))
  for _ in 0..levels {
    if climb(begun, rung).powers[..rung.size].all(power => power < steady_power) { break }
    rung = rung.map(row => climb(row, rung))
  }

  reached = climb(begun, rung)
  List.filled_by(reached.digits.size, i => Wide.from_float(reached.digits[i], reached.powers[i]))
}

fn Row.of(state: [Wide]) -> Row {
  parts = shares_of(state).map(chance => chance.frexp())
  Row.new(parts.map(part => part.0), parts.map(part => part.1))
}

// The chances have to add up to about 1. Each squaring would double an error in that total, until
// it drowned the slow stages' rates, so it's scaled away.
fn Row.new(digits: [F64], powers: [Int]) -> Row {
  var whole = 0.0
  for i, power in powers { whole += digits[i].ldexp(power) }

  var row = Row { digits: [], powers: [], first: 0 }
  for i, power in powers {
    (share, shift) = (digits[i] / whole).frexp()
    is_kept = share > 0.0 and power + shift > lowest_power
    row.digits.push(if is_kept { share } else { 0.0 })
    row.powers.push(if is_kept { power + shift } else { lowest_power })
    if row.first == i and not is_kept { row.first += 1 }
  }

  row
}

// Returns the state that this one leads to, over the rung's time.
simd fn climb(state: Row, rung: [Row]) -> Row {
  size = state.digits.size
  var digits = List.filled(size, 0.0), powers = List<Int>.filled(size, lowest_power)
  for end in rung.size..size {
    (digits[end], powers[end]) = (state.digits[end], state.powers[end])
  }

  for stage, row in rung {
    (chance, power) = (state.digits[stage], state.powers[stage])
    if chance == 0.0 { continue }

    (shares, share_powers) = (row.digits[..size], row.powers[..size])
    for i in row.first..size {
      added = power + share_powers[i]
      top = max(added, powers[i])
      digits[i] = digits[i] * halved(top -% powers[i]) + chance * shares[i] * halved(top -% added)
      powers[i] = top
    }
  }

  Row.new(digits, powers)
}

// Returns 2^-times, or a number that's as lost beside 1 and isn't subnormal.
inline fn halved(times: Int) -> F64 { F64.from_bits(u64.wrap(1023 -% min(times, 900)) << 52) }
