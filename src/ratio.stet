// Exact fractions of any size. A sampler's flows are products of several Ints, and sums of those.

part ratio_proof

import big { Integer }

// A fraction that may not be in lowest terms, since finding those takes longer than all else.
pub type Ratio { pub readonly numerator: Integer, pub readonly denominator: Integer }
  where denominator.sign() > 0

// Whether this is the same number as `count / scale`.
pub spec fn Ratio.equals(self, count: Int, scale: Int) -> Bool {
  opaque

  @numerator.value() * scale == count * @denominator.value()
}

// Claims have no fractions, so they add up ratios as whole numbers of parts of some common size.
pub spec data Scale { parts: Int }

pub spec fn Ratio.count_in(self, scale: Int) -> Int {
  opaque

  if @denominator.value() > 0 { @numerator.value() * scale / @denominator.value() } else { 0 }
}

pub spec fn Ratio.is_whole_in(self, scale: Int) -> Bool { @equals(@count_in(scale), scale) }

// Whether `total` is the sum of the terms, in whatever parts they can all be counted in.
pub spec fn is_total(total: Ratio, terms: [Ratio]) -> Bool {
  every scale: Scale {
    if terms.all(term => term.is_whole_in(scale.parts)) {
      total.equals(terms.sum(term => term.count_in(scale.parts)), scale.parts)
    }
  }
}

pub fn Ratio.new(take numerator: Integer, take denominator: Integer) -> Ratio {
  Ratio { numerator, denominator }
}

pub fn Ratio.zero() -> Ratio {
  claim every scale: Scale { result.equals(0, scale.parts) }

  Ratio(Integer.from_int(0), Integer.from_int(1))
}

pub fn Ratio.exceeds(self, other: Ratio) -> Bool {
  claim result == is_greater(self, other)

  @numerator.mul(other.denominator).compare(other.numerator.mul(@denominator)) > 0
}

pub fn Ratio.minus(self, other: Ratio) -> Ratio {
  claim is_difference(result, self, other)

  @plus(Ratio(other.numerator.neg(), other.denominator))
}

fn Ratio.plus(self, other: Ratio) -> Ratio {
  claim is_sum(result, self, other)

  if @denominator == other.denominator {
    return Ratio(@numerator.add(other.numerator), @denominator)
  }

  Ratio(
    @numerator.mul(other.denominator).add(other.numerator.mul(@denominator)),
    @denominator.mul(other.denominator),
  )
}

// Adds up a term for each item. Adding many one by one would go over the whole of the growing sum
// each time, so each half is added up first.
pub fn sum<T>(items: [T], term_of: fn(T) -> Ratio) -> Ratio {
  decreases items.size
  claim is_total(result, items.map(term_of))

  match items {
    [] => Ratio.zero()
    [only] => term_of(only)
    else => {
      half = items.size / 2
      (a, b) = (sum(items[..half], term_of), sum(items[half..], term_of))
      total = a.plus(b)
      proof totals_add(total, a, b, items[..half].map(term_of), items[half..].map(term_of))
      total
    }
  }
}

// An exact number. It's in lowest terms, so `==` compares values.
pub type BigFraction { pub readonly numerator: Integer, pub readonly denominator: Integer }
  where denominator.sign() > 0

pub BigFraction is Equal

pub BigFraction is Shown {
  fn text(self) -> Text {
    if @denominator.to_int() == 1 { "{@numerator}" } else { "{@numerator}/{@denominator}" }
  }
}

pub spec fn BigFraction.equals(self, count: Int, scale: Int) -> Bool {
  opaque

  @numerator.value() * scale == count * @denominator.value()
}

pub fn BigFraction.new(numerator: Int, denominator: Int) -> BigFraction {
  require denominator > 0
  claim result.equals(numerator, denominator)

  Ratio(Integer.from_int(numerator), Integer.from_int(denominator)).in_lowest_terms()
}

pub fn Ratio.from_fraction(fraction: BigFraction) -> Ratio {
  claim is_same(result, fraction)

  Ratio(fraction.numerator, fraction.denominator)
}

pub fn Ratio.in_lowest_terms(self) -> BigFraction {
  claim is_same(self, result)

  common = @numerator.magnitude.gcd(@denominator.magnitude).to_integer()
  BigFraction { numerator: divide(@numerator, common), denominator: divide(@denominator, common) }
}

// The remainder is checked because big's `gcd` isn't proved.
fn divide(number: Integer, factor: Integer) -> Integer {
  claim result.value() * factor.value() == number.value()

  division = number.div_rem_truncated(factor) else panic("a common divisor isn't 0")
  if not division.remainder.is_zero() { panic("a common divisor leaves no remainder") }
  division.quotient
}
