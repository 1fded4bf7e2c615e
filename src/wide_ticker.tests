import ./chain { Chain, erlang }
import ./fraction { Fraction }
import ./serial { sequence }

// The chances are given as powers of two.
fn is_steady(chain: Chain, powers: [Int]) -> Bool {
  state = powers.map(power => Wide.from_float(1.0, shift: power)) + [Wide.whole(0)]
  WideTicker(Pace.of_wait(chain)).is_steady(state)
}

fn row(first_rate: Int, second_rate: Int) -> Chain {
  (first, second) = (erlang(1, Fraction(first_rate)), erlang(1, Fraction(second_rate)))
  sequence([first, second])
}

test "a state is steady once the slowest stage has all the runs, or feeds those after it" {
  expect is_steady(row(2, 1), [-2_000, 0]) and not is_steady(row(2, 1), [-20, 0])
  expect is_steady(row(1, 2), [0, 0]) and not is_steady(row(1, 2), [0, 1])
}

test "a state isn't steady while a slower stage is gaining, however unlikely that still is" {
  expect not is_steady(row(1, 2), [-2_000, 0])
}

test "a state isn't steady while it lives on stages that are dying away" {
  // A tick takes half of every stage but the first, whose chance is too small for a float.
  expect not is_steady(erlang(1_200, Fraction(1)), List.filled_by(1_200, stage => stage))
}

test "a state isn't steady just because its change is lost in rounding" {
  (fast, slow) = (erlang(1, Fraction(1)), erlang(2, Fraction(1, 1 << 60)))
  expect not is_steady(sequence([fast, slow]), [-2_000, 0, 0])
}
