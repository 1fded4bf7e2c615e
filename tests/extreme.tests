// Rates across the whole range of floats and beyond it. An answer has to be right, and may only be
// refused where the README says so.
import waiting {
  BeyondFloats, Fraction, Wait, erlang, exponential, float_win_chances, parallel, retry,
}

import ./helpers { agree, float, power_of_ten }

const exponents = [-330, -300, -150, -70, -17, 0, 3, 40, 150, 300, 330]

// The last of two stages, whose rates are 10^slow and 10^fast.
data Pair { slow: Int, fast: Int }

fn pairs() -> List<Pair> {
  exponents.flat_map(slow => exponents
    .filter(fast => fast >= slow)
    .map(fast => Pair { slow, fast }))
}

fn Pair.stages(self) -> List<Wait> {
  [@slow, @fast].map(power => exponential(power_of_ten(power)))
}

fn Pair.may_be_refused(self) -> Bool { @fast.abs() > 308 or @fast - @slow >= 80 }

// The chances of having finished by this time, and of still waiting.
fn Pair.chances(self, time: F64) -> (F64, F64) {
  exact = Fraction.from_float(time) else panic("the time is finite")
  ends = [@slow, @fast].map(power => exact.mul(power_of_ten(power)).to_float() else F64.infinity())
  (a, b) = (-ends[0], -ends[1])
  (a.expm1() * b.expm1(), a.exp() - a.expm1() * b.exp())
}

fn is_right(chance: F64, expected: F64) -> Bool {
  0.0 <= chance <= 1.0 and (agree(chance, expected, 11) or chance < 1e-280 and expected < 1e-280)
}

fn fits_in_float(number: Fraction) -> Bool {
  number.to_float() is some(nearest) and nearest >= F64.smallest_normal()
}

test "a deadline's chances are right or refused" {
  for pair in pairs() {
    wait = parallel(pair.stages())
    for power in exponents.filter(power => power.abs() <= 300) {
      time = 0.7 * float(power_of_ten(-power))
      found = (wait.chance_by(time), wait.chance_after(time)) catch BeyondFloats(_) {
        expect pair.may_be_refused()
        continue
      }

      expected = pair.chances(time)
      expect is_right(found.0, expected.0) and is_right(found.1, expected.1)
    }
  }
}

type Stages = Int where 1 <= it <= 4
type TimePower = Int where 20 <= it <= 78
type ChancePower = Int where -280 <= it <= -20

// Each attempt takes 1 on average, so the chances of success add up in step with the time.
test "chances that are each too small for a float add up over a long time" (
  stages: Stages,
  time: TimePower,
  chance: ChancePower,
) {
  wait = retry(erlang(stages, Fraction(stages)), Fraction(1).sub(power_of_ten(chance - time)))
  if stages == 1 and chance - time < -307 {
    // This is just one stage, whose rate no float can hold.
    expect wait.chance_by(1.0) fails BeyondFloats {}
  } else {
    expect agree(wait.chance_by(float(power_of_ten(time))), float(power_of_ten(chance)), 11)
  }
}

test "a percentile is right or refused" {
  for pair in pairs() {
    for percent in [1e-6, 50.0, 99.999] {
      time = parallel(pair.stages()).percentile(percent) catch BeyondFloats(_) {
        expect pair.may_be_refused() or pair.slow < -308
        continue
      }

      expected = pair.chances(time)
      expect agree(expected.0, percent / 100.0, 11)
      expect agree(expected.1, (100.0 - percent) / 100.0, 11)
    }
  }
}

test "a mean and a variance are right, and are refused just if they don't fit" {
  for pair in pairs() {
    wait = parallel(pair.stages())
    if fits_in_float(wait.mean()) {
      expect agree(wait.float_mean(), float(wait.mean()), 13)
    } else {
      expect wait.float_mean() fails BeyondFloats {}
    }

    if fits_in_float(wait.variance()) {
      expect agree(wait.float_variance(), float(wait.variance()), 13)
    } else {
      expect wait.float_variance() fails BeyondFloats {}
    }
  }
}

test "near either end of the floats, a variance is still refused just if it doesn't fit" {
  variance = power_of_ten(each(-309, -308, -307, 306, 307, 308, 309)).mul(Fraction(each(1, 3)))

  // The spread is from below the mean to far above it.
  middle = if variance.compare(Fraction(1)) < 0 { -154 } else { 153 }
  mean = power_of_ten(middle + each(-170, -1, 0, 1))
  wait = waiting.step_with_variance(mean, variance)
  if fits_in_float(variance) {
    expect agree(wait.float_variance(), float(variance), 10)
  } else {
    expect wait.float_variance() fails BeyondFloats {}
  }
}

test "the chances of winning are right, however uneven the race is" {
  for pair in pairs() {
    (slow, fast) = (power_of_ten(pair.slow), power_of_ten(pair.fast))
    chances = float_win_chances(pair.stages())
    expect agree(chances[0], float(slow.div(slow.add(fast))), 13)
    expect agree(chances[1], float(fast.div(slow.add(fast))), 13) and chances[1] <= 1.0
  }
}
