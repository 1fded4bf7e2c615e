// The arithmetic that the solver needs. There's no subtraction, so floats can't cancel.

import ./fraction { Fraction }

pub trait Arithmetic: Copy + Owned {
  from_fraction(number: Fraction) -> Self
  whole(n: Int) -> Self
  plus(self, other: Self) -> Self
  times(self, other: Self) -> Self
  over(self, divisor: Self) -> Self
}

pub Fraction is Arithmetic {
  fn from_fraction(number: Fraction) -> Fraction { number }
  fn whole(n: Int) -> Fraction { Fraction(n) }
  fn plus(self, other: Fraction) -> Fraction { @add(other) }
  fn times(self, other: Fraction) -> Fraction { @mul(other) }
  fn over(self, divisor: Fraction) -> Fraction { @div(divisor) }
}

pub fn total<T: Arithmetic>(numbers: [T]) -> T {
  var sum = T.whole(0)
  for number in numbers { sum = sum.plus(number) }
  sum
}

// Returns each number's share of their total.
pub fn shares_of<T: Arithmetic>(numbers: [T]) -> List<T> {
  whole = total(numbers)
  numbers.map(number => number.over(whole))
}
