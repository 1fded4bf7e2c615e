type Digits = Int where 0 <= it <= 1000
type Power = Int where -1500 <= it <= 1500

fn number(digits: Int, power: Int) -> Fraction {
  scale = Fraction.from_big(Fraction(2).numerator.pow(power.abs()), Fraction(1).numerator)
  if power < 0 { Fraction(digits, 7).div(scale) } else { Fraction(digits, 7).mul(scale) }
}

fn is_close(found: Wide, exact: Fraction) -> Bool {
  if exact.is_zero() { return found.digits == 0.0 }
  lowest <= found.digits <= highest
    and found.over(Wide.from_fraction(exact)).to_float().is_near(1.0, 1e-15)
}

test "arithmetic agrees with fractions, far beyond a float's range" (
  a: Digits,
  i: Power,
  b: Digits,
  j: Power,
) {
  (x, y) = (number(a, i), number(b, j))
  (wide_x, wide_y) = (Wide.from_fraction(x), Wide.from_fraction(y))
  expect is_close(wide_x.plus(wide_y), x.add(y))
  expect is_close(wide_x.times(wide_y), x.mul(y))
  expect is_close(wide_x.plus(wide_x).plus(wide_y).minus(wide_x), x.add(y))
  if b != 0 { expect is_close(wide_x.over(wide_y), x.div(y)) }

  // Below this, floats have fewer digits, and rounding twice can change the last.
  if i >= -1000 {
    expect wide_x.to_float() == (x.to_float() else F64.infinity())
  }
}

test "any float can be widened, shifted and have a share taken away" (shift: Power) {
  power = each(-1074, -1022, -257, 0, 256, 1022)
  wide = Wide.from_float((3.0).ldexp(power), shift)
  expect is_close(wide, number(21, power + shift))
  expect wide.frexp() == (0.75, power + shift + 2)
  expect is_close(wide.without_share(0.75), number(21, power + shift - 2))
  expect is_close(wide.without_share(1.0), Fraction(0))
}

test "numbers on either side of a change of scale add up" {
  (x, y) = (number(7, each(-257, -256, 255, 256)), number(9, each(-257, -256, 255, 256)))
  expect is_close(Wide.from_fraction(x).plus(Wide.from_fraction(y)), x.add(y))
}
