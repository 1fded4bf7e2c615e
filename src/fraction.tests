type Top = Int where -1000 <= it <= 1000
type Bottom = Int where 1 <= it <= 1000

test "a fraction is kept in lowest terms" (top: Top, bottom: Bottom) {
  fraction = Fraction(top, bottom)
  factor = top.abs().gcd(bottom)
  expect fraction.numerator.to_int() == top / factor
  expect fraction.denominator.to_int() == bottom / factor
}

test "arithmetic follows the school rules" (a: Top, b: Bottom, c: Top, d: Bottom) {
  left = Fraction(a, b)
  right = Fraction(c, d)
  expect left.add(right) == Fraction(a * d + c * b, b * d)
  expect left.sub(right) == Fraction(a * d - c * b, b * d)
  expect left.mul(right) == Fraction(a * c, b * d)
  expect left.compare(right) == (a * d - c * b).sign()
  expect left.ceil().to_int() == a.ceil_div(b)
  if c != 0 {
    expect left.div(right) == Fraction(a * d * c.sign(), b * c.abs())
  }
}

test "numbers may outgrow an Int" {
  huge = Fraction(Int.max_value())
  expect "{huge.mul(huge)}" == "85070591730234615847396907784232501249"
  expect huge.mul(huge).div(huge) == huge
}

test "a float comes back as it went in" (number: F64) {
  expect Fraction.from_float(number)?.to_float()
    == if number.is_finite() { some(number) } else { none }
}

expect Fraction.from_float(0.1) == Fraction(1, 10)
expect Fraction.from_float(-2500.0) == Fraction(-2500)
expect "{Fraction(14, 4)} {Fraction(-6, 3)} {Fraction(0, 5)}" == "7/2 -2 0"
