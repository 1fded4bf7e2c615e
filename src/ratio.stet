// The rational numbers, for claims to use. Nothing here is built into a program.

// Only `ratio` makes one, and it gives equal numbers the same parts, so `==` compares values.
pub spec type Ratio { pub readonly top: Int, pub readonly bottom: Int }
  claim @bottom > 0 and lowest_terms(@top, @bottom) == (@top, @bottom)

// The number top / bottom.
pub spec fn ratio(top: Int, bottom: Int) -> Ratio {
  opaque

  require bottom > 0

  claim result.top * bottom == top * result.bottom and result.top.sign() == top.sign()

  (a, b) = lowest_terms(top, bottom)
  lowest_terms_are_unique(a, b, top, bottom)
  Ratio { top: a, bottom: b }
}

pub spec fn whole(n: Int) -> Ratio { ratio(n, 1) }

pub spec fn Ratio.plus(self, other: Ratio) -> Ratio {
  opaque
  ratio(@top * other.bottom + other.top * @bottom, @bottom * other.bottom)
}

pub spec fn Ratio.minus(self, other: Ratio) -> Ratio {
  opaque
  ratio(@top * other.bottom - other.top * @bottom, @bottom * other.bottom)
}

pub spec fn Ratio.times(self, other: Ratio) -> Ratio {
  opaque
  ratio(@top * other.top, @bottom * other.bottom)
}

// Returns -1, 0 or 1, as this number is less than, equal to or greater than the other.
pub spec fn Ratio.compare(self, other: Ratio) -> Int {
  (@top * other.bottom - other.top * @bottom).sign()
}

pub spec fn sum(numbers: [Ratio]) -> Ratio {
  first = numbers.first() else return whole(0)
  first.plus(sum(numbers[1..]))
}

// Takes the number apart as a continued fraction, and puts it together again.
spec fn lowest_terms(top: Int, bottom: Int) -> (Int, Int) {
  opaque

  require bottom > 0
  decreases bottom

  claim result.1 > 0 and result.0 * bottom == top * result.1

  (whole, rest) = (top.floor_div(bottom), top.floor_mod(bottom))
  if rest == 0 { return (whole, 1) }
  (a, b) = lowest_terms(bottom, rest)
  (whole * a + b, a)
}

proof fn lowest_terms_are_unique(a: Int, b: Int, c: Int, d: Int) {
  require b > 0, d > 0, a * d == c * b
  decreases b

  claim lowest_terms(a, b) == lowest_terms(c, d)

  unfold lowest_terms(a, b)
  unfold lowest_terms(c, d)
  prove a.floor_div(b) == c.floor_div(d)
  if a.floor_mod(b) != 0 {
    lowest_terms_are_unique(b, a.floor_mod(b), d, c.floor_mod(d))
  }
}

pub proof fn equal_ratios(a: Int, b: Int, c: Int, d: Int) {
  require b > 0, d > 0

  claim (ratio(a, b) == ratio(c, d)) == (a * d == c * b)

  if a * d == c * b { lowest_terms_are_unique(a, b, c, d) }
}

// The school rules hold whether or not the fractions are in lowest terms.
pub proof fn school_rules(a: Int, b: Int, c: Int, d: Int) {
  require b > 0, d > 0

  claim ratio(a, b).plus(ratio(c, d)) == ratio(a * d + c * b, b * d)
  claim ratio(a, b).minus(ratio(c, d)) == ratio(a * d - c * b, b * d)
  claim ratio(a, b).times(ratio(c, d)) == ratio(a * c, b * d)

  (x, y) = (ratio(a, b), ratio(c, d))
  equal_ratios(x.top * y.bottom + y.top * x.bottom, x.bottom * y.bottom, a * d + c * b, b * d)
  equal_ratios(x.top * y.bottom - y.top * x.bottom, x.bottom * y.bottom, a * d - c * b, b * d)
  equal_ratios(x.top * y.top, x.bottom * y.bottom, a * c, b * d)
}

pub proof fn identities(x: Ratio) {
  claim x == ratio(x.top, x.bottom)
  claim x.plus(whole(0)) == x and whole(0).plus(x) == x
  claim x.times(whole(1)) == x and whole(1).times(x) == x
  claim x.times(whole(0)) == whole(0) and whole(0).times(x) == whole(0)

  prove x == ratio(x.top, x.bottom)

  school_rules(x.top, x.bottom, 0, 1)
  school_rules(x.top, x.bottom, 1, 1)
  equal_ratios(0, x.bottom, 0, 1)
}

pub proof fn commutes(x: Ratio, y: Ratio) {
  claim x.plus(y) == y.plus(x) and x.times(y) == y.times(x)
}

pub proof fn associates(x: Ratio, y: Ratio, z: Ratio) {
  claim x.plus(y).plus(z) == x.plus(y.plus(z))
  claim x.times(y).times(z) == x.times(y.times(z))

  (a, b, c, d, e, f) = (x.top, x.bottom, y.top, y.bottom, z.top, z.bottom)
  identities(x)
  identities(z)
  school_rules(a * d + c * b, b * d, e, f)
  school_rules(a, b, c * f + e * d, d * f)
  school_rules(a * c, b * d, e, f)
  school_rules(a, b, c * e, d * f)
}

pub proof fn distributes(x: Ratio, y: Ratio, z: Ratio) {
  claim x.times(y.plus(z)) == x.times(y).plus(x.times(z))
  claim x.plus(y).times(z) == x.times(z).plus(y.times(z))

  distributes_on_left(x, y, z)
  distributes_on_left(z, x, y)
}

proof fn distributes_on_left(x: Ratio, y: Ratio, z: Ratio) {
  claim x.times(y.plus(z)) == x.times(y).plus(x.times(z))

  (a, b, c, d, e, f) = (x.top, x.bottom, y.top, y.bottom, z.top, z.bottom)
  identities(x)
  school_rules(a, b, c * f + e * d, d * f)
  school_rules(a * c, b * d, a * e, b * f)
  equal_ratios(a * (c * f + e * d), b * (d * f), a * c * (b * f) + a * e * (b * d), b * d * (b * f))
}

pub proof fn regroups(a: Ratio, b: Ratio, c: Ratio, d: Ratio) {
  claim a.plus(b).plus(c.plus(d)) == a.plus(c).plus(b.plus(d))

  associates(a, b, c.plus(d))
  associates(b, c, d)
  associates(c, b, d)
  associates(a, c, b.plus(d))
}

// Adding and subtracting undo each other.
pub proof fn undoes(x: Ratio, y: Ratio) {
  claim x.minus(y).plus(y) == x and x.plus(y).minus(y) == x

  (a, b, c, d) = (x.top, x.bottom, y.top, y.bottom)
  identities(x)
  identities(y)
  school_rules(a * d - c * b, b * d, c, d)
  school_rules(a * d + c * b, b * d, c, d)
  equal_ratios(a * d * d, b * d * d, a, b)
}

// Solves a / b * x == c / d.
pub proof fn divides_out(x: Ratio, a: Int, b: Int, c: Int, d: Int) {
  require a > 0, b > 0, d > 0, ratio(a, b).times(x) == ratio(c, d)

  claim x == ratio(c * b, d * a)

  identities(x)
  school_rules(a, b, x.top, x.bottom)
  equal_ratios(a * x.top, b * x.bottom, c, d)
  equal_ratios(x.top, x.bottom, c * b, d * a)
}

pub proof fn signs(x: Ratio, y: Ratio) {
  claim x.minus(y).top.sign() == x.compare(y)
  claim x.times(y).top.sign() == x.top.sign() * y.top.sign()
  claim if x.top >= 0 and y.top >= 0 { x.plus(y).top.sign() == (x.top + y.top).sign() }
}
