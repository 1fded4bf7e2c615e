// Exact fractions of any size.

import big { Integer }

import ./ratio { Ratio, equal_ratios, ratio, school_rules }

// It's kept in lowest terms, so `==` compares values.
pub type Fraction { pub readonly numerator: Integer, pub readonly denominator: Integer }
  claim @denominator.value() > 0

pub Fraction is Equal

// Prints as "7/2", or as "7" if it's whole.
pub Fraction is Shown {
  fn text(self) -> Text {
    if @denominator.to_int() == 1 { "{@numerator}" } else { "{@numerator}/{@denominator}" }
  }
}

// `Fraction(7, 2)` is three and a half, and `Fraction(7)` is seven.
pub fn Fraction.new(numerator: Int, denominator: Int = 1) -> Fraction {
  require denominator > 0

  claim result.is_ratio(numerator, denominator)
  claim result.value() == ratio(numerator, denominator) by {
    result.has_value(numerator, denominator)
  }

  Fraction.from_big(Integer.from_int(numerator), Integer.from_int(denominator))
}

pub fn Fraction.from_big(numerator: Integer, denominator: Integer) -> Fraction {
  require denominator.sign() > 0

  claim result.is_ratio(numerator.value(), denominator.value())

  reduced = cancel(numerator, denominator)
  Fraction { numerator: reduced.top, denominator: reduced.bottom }
}

// Returns the decimal that the float prints as, so 0.1 gives 1/10. Returns none for NaN and the
// infinities.
pub fn Fraction.from_float(number: F64) -> Fraction? {
  (digits, exponent) = try number.decimal_digits()
  scale = Fraction.from_big(Integer.from_int(10).pow(exponent.abs()), Integer.from_int(1))
  if exponent < 0 { Fraction(digits).div(scale) } else { Fraction(digits).mul(scale) }
}

// Returns the nearest float, or none if that would be infinite.
pub fn Fraction.to_float(self) -> F64? { @numerator.divide_to_float(@denominator) }

pub fn Fraction.is_zero(self) -> Bool { @numerator.is_zero() }

pub fn Fraction.is_positive(self) -> Bool {
  claim result == (@numerator.value() > 0)

  not @is_negative() and not @is_zero()
}

pub fn Fraction.is_negative(self) -> Bool {
  claim result == (@numerator.value() < 0)

  @numerator.negative and not @is_zero()
}

// Returns -1, 0 or 1, as this number is less than, equal to or greater than the other.
pub fn Fraction.compare(self, other: Fraction) -> Int {
  claim result
    == (
      @numerator.value() * other.denominator.value()
        - other.numerator.value() * @denominator.value()
    ).sign()

  @numerator.mul(other.denominator).compare(other.numerator.mul(@denominator))
}

// Returns the least whole number that isn't below this one.
pub fn Fraction.ceil(self) -> Integer {
  claim (result.value() - 1) * @denominator.value() < @numerator.value()
  claim @numerator.value() <= result.value() * @denominator.value()

  division = @numerator.neg().div_rem_floor(@denominator) else panic("a denominator isn't 0")
  division.quotient.neg()
}

// This and `mul` cancel before they multiply (Knuth 4.5.1), since finding the common factors of
// long numbers takes most of an exact answer's time.
pub fn Fraction.add(self, other: Fraction) -> Fraction {
  claim result.is_ratio(
    @numerator.value() * other.denominator.value() + other.numerator.value() * @denominator.value(),
    @denominator.value() * other.denominator.value(),
  )
  claim result.value() == @value().plus(other.value()) by { result.is_answer(self, other) }

  scales = cancel(@denominator, other.denominator)
  sum = cancel(@numerator.mul(scales.bottom).add(other.numerator.mul(scales.top)), scales.factor)
  Fraction { numerator: sum.top, denominator: scales.top.mul(scales.bottom).mul(sum.bottom) }
}

pub fn Fraction.sub(self, other: Fraction) -> Fraction {
  claim result.is_ratio(
    @numerator.value() * other.denominator.value() - other.numerator.value() * @denominator.value(),
    @denominator.value() * other.denominator.value(),
  )
  claim result.value() == @value().minus(other.value()) by { result.is_answer(self, other) }

  @add(Fraction { numerator: other.numerator.neg(), denominator: other.denominator })
}

pub fn Fraction.mul(self, other: Fraction) -> Fraction {
  claim result.is_ratio(
    @numerator.value() * other.numerator.value(),
    @denominator.value() * other.denominator.value(),
  )
  claim result.value() == @value().times(other.value()) by { result.is_answer(self, other) }

  left = cancel(@numerator, other.denominator)
  right = cancel(other.numerator, @denominator)
  Fraction { numerator: left.top.mul(right.top), denominator: left.bottom.mul(right.bottom) }
}

pub fn Fraction.div(self, divisor: Fraction) -> Fraction {
  require not divisor.is_zero()

  claim result.is_ratio(
    @numerator.value() * divisor.denominator.value(),
    @denominator.value() * divisor.numerator.value(),
  )
  claim result.value().times(divisor.value()) == @value() by { result.is_quotient(self, divisor) }

  numerator = if divisor.is_positive() { divisor.denominator } else { divisor.denominator.neg() }
  @mul(Fraction { numerator, denominator: divisor.numerator.abs() })
}

// The number that this stands for.
pub spec fn Fraction.value(self) -> Ratio {
  opaque

  claim result.top.sign() == @numerator.value().sign()

  ratio(@numerator.value(), @denominator.value())
}

// Whether this number equals top / bottom.
pub spec fn Fraction.is_ratio(self, top: Int, bottom: Int) -> Bool {
  @numerator.value() * bottom == top * @denominator.value()
}

pub proof fn Fraction.has_value(self, top: Int, bottom: Int) {
  require bottom > 0

  claim @is_ratio(top, bottom) == (@value() == ratio(top, bottom))

  equal_ratios(@numerator.value(), @denominator.value(), top, bottom)
}

// Turns what `add`, `sub` and `mul` claim of their answers' parts into claims about values.
proof fn Fraction.is_answer(self, x: Fraction, y: Fraction) {
  spec (a, b) = (x.numerator.value(), x.denominator.value())
  spec (c, d) = (y.numerator.value(), y.denominator.value())

  claim if @is_ratio(a * d + c * b, b * d) { @value() == x.value().plus(y.value()) }
  claim if @is_ratio(a * d - c * b, b * d) { @value() == x.value().minus(y.value()) }
  claim if @is_ratio(a * c, b * d) { @value() == x.value().times(y.value()) }

  school_rules(a, b, c, d)
  @has_value(a * d + c * b, b * d)
}

proof fn Fraction.is_quotient(self, x: Fraction, y: Fraction) {
  spec (a, b) = (x.numerator.value(), x.denominator.value())
  spec (c, d) = (y.numerator.value(), y.denominator.value())

  require @is_ratio(a * d, b * c)

  claim @value().times(y.value()) == x.value()

  school_rules(@numerator.value(), @denominator.value(), c, d)
  equal_ratios(@numerator.value() * c, @denominator.value() * d, a, b)
}

// Two numbers after their greatest common factor has been divided out.
data Canceled { top: Integer, bottom: Integer, factor: Integer }

fn cancel(top: Integer, bottom: Integer) -> Canceled {
  proved require bottom.value() > 0

  claim result.factor.value() > 0 and result.bottom.value() > 0
  claim result.top.value() * result.factor.value() == top.value()
  claim result.bottom.value() * result.factor.value() == bottom.value()

  factor = top.magnitude.gcd(bottom.magnitude).to_integer()
  if factor.to_int() == 1 {
    return Canceled { top: copy top, bottom: copy bottom, factor }
  }

  Canceled { top: divide_exactly(top, factor), bottom: divide_exactly(bottom, factor), factor }
}

fn divide_exactly(number: Integer, factor: Integer) -> Integer {
  claim result.value() * factor.value() == number.value()

  division = number.div_rem_truncated(factor) else panic("a common factor isn't 0")
  if not division.remainder.is_zero() { panic("a common factor leaves no remainder") }
  division.quotient
}
