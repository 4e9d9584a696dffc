// Exact fractions of any size. A sampler's flows are products of several Ints, and sums of those.

import big { Integer }

// A fraction that may not be in lowest terms, since finding those takes longer than all else.
pub type Ratio { pub readonly numerator: Integer, pub readonly denominator: Integer }

pub fn Ratio.new(take numerator: Integer, take denominator: Integer) -> Ratio {
  require denominator.sign() > 0

  Ratio { numerator, denominator }
}

pub fn Ratio.zero() -> Ratio { Ratio(Integer.from_int(0), Integer.from_int(1)) }

pub fn Ratio.exceeds(self, other: Ratio) -> Bool {
  @numerator.mul(other.denominator).compare(other.numerator.mul(@denominator)) > 0
}

pub fn Ratio.minus(self, other: Ratio) -> Ratio {
  @plus(Ratio(other.numerator.neg(), other.denominator))
}

fn Ratio.plus(self, other: Ratio) -> Ratio {
  if @denominator == other.denominator {
    return Ratio(@numerator.add(other.numerator), @denominator)
  }

  Ratio(
    @numerator.mul(other.denominator).add(other.numerator.mul(@denominator)),
    @denominator.mul(other.denominator),
  )
}

// Adding many terms one by one would go over the whole of the growing sum each time, so each half
// is added up first.
pub fn sum(terms: [Ratio]) -> Ratio {
  decreases terms.size

  match terms {
    [] => Ratio.zero()
    [only] => only
    else => sum(terms[..terms.size / 2]).plus(sum(terms[terms.size / 2..]))
  }
}

// An exact number. It's in lowest terms, so `==` compares values.
pub type BigFraction { pub readonly numerator: Integer, pub readonly denominator: Integer }

pub BigFraction is Equal

pub BigFraction is Shown {
  fn text(self) -> Text {
    if @denominator.to_int() == 1 { "{@numerator}" } else { "{@numerator}/{@denominator}" }
  }
}

pub fn BigFraction.new(numerator: Int, denominator: Int) -> BigFraction {
  require denominator > 0

  Ratio(Integer.from_int(numerator), Integer.from_int(denominator)).in_lowest_terms()
}

pub fn Ratio.from_fraction(fraction: BigFraction) -> Ratio {
  Ratio(fraction.numerator, fraction.denominator)
}

pub fn Ratio.in_lowest_terms(self) -> BigFraction {
  common = @numerator.magnitude.gcd(@denominator.magnitude).to_integer()
  BigFraction { numerator: divide(@numerator, common), denominator: divide(@denominator, common) }
}

fn divide(number: Integer, factor: Integer) -> Integer {
  division = number.div_rem_truncated(factor) else panic("a common divisor isn't 0")
  division.quotient
}
