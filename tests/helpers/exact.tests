// Plain fractions for the tests' own sums, which share nothing with the package's.

import big { Integer }

// It's always in lowest terms.
pub data Exact { above: Integer, below: Integer }

pub Exact is Shown {
  fn text(self) -> Text { "{@above}/{@below}".trim_suffix("/1") }
}

pub fn Exact.new(above: Int, below: Int = 1) -> Exact {
  reduced(Integer.from_int(above), Integer.from_int(below))
}

fn reduced(above: Integer, below: Integer) -> Exact {
  if above.is_zero() { return Exact { above, below: Integer.from_int(1) } }
  common = Integer.from_sign_and_magnitude(below.negative, above.magnitude.gcd(below.magnitude))
  Exact { above: divided(above, common), below: divided(below, common) }
}

fn divided(number: Integer, factor: Integer) -> Integer {
  number.div_rounded(factor, :half_even) else panic("nothing is divided by 0")
}

pub fn Exact.plus(self, other: Exact) -> Exact {
  if other.is_zero() { return self }
  reduced(@above.mul(other.below).add(other.above.mul(@below)), @below.mul(other.below))
}

pub fn Exact.minus(self, other: Exact) -> Exact {
  @plus(Exact { ..other, above: other.above.neg() })
}

pub fn Exact.times(self, other: Exact) -> Exact {
  reduced(@above.mul(other.above), @below.mul(other.below))
}

pub fn Exact.over(self, other: Exact) -> Exact {
  reduced(@above.mul(other.below), @below.mul(other.above))
}

pub fn Exact.is_zero(self) -> Bool { @above.is_zero() }

pub fn Exact.exceeds(self, other: Exact) -> Bool { @minus(other).above.sign() > 0 }

pub fn Exact.to_float(self) -> F64 { @above.divide_to_float(@below) else panic("it's too large") }

pub fn sum(terms: [Exact]) -> Exact {
  var total = Exact(0)
  for term in terms { total = total.plus(term) }
  total
}
