part fraction_proof

// An exact probability. It's in lowest terms, so `==` compares values.
pub type Fraction { pub readonly numerator: Int, pub readonly denominator: Int }
  where numerator >= 0, denominator > 0
  claim share_no_factor(@numerator, @denominator)

pub Fraction is Equal

pub Fraction is Shown {
  fn text(self) -> Text {
    if @denominator == 1 { "{@numerator}" } else { "{@numerator}/{@denominator}" }
  }
}

pub fn Fraction.new(numerator: Int, denominator: Int) -> Fraction {
  require numerator >= 0, denominator > 0
  claim result.equals(numerator, denominator)

  common = numerator.gcd(denominator)
  prove every factor: Int {
    if is_shared(factor, numerator / common, denominator / common) { factor == 1 }
  } by {
    none_is_left(numerator, denominator, common, factor)
  }

  Fraction { numerator: numerator / common, denominator: denominator / common }
}

pub spec fn Fraction.equals(self, numerator: Int, denominator: Int) -> Bool {
  @numerator * denominator == numerator * @denominator
}

// Two Fractions are `==` exactly if they're the same number.
pub proof fn equal_values_are_equal(a: Fraction, b: Fraction) {
  claim (a == b) == a.equals(b.numerator, b.denominator)

  if a.equals(b.numerator, b.denominator) {
    up = scale(a.numerator, a.denominator, b.numerator, b.denominator)
    down = scale(b.numerator, b.denominator, a.numerator, a.denominator)
    prove up >= 1 and down >= 1
    prove a.denominator <= b.denominator and b.denominator <= a.denominator
    prove up == 1
  }
}

spec fn is_shared(factor: Int, a: Int, b: Int) -> Bool {
  factor > 0 and a % factor == 0 and b % factor == 0
}

spec fn share_no_factor(a: Int, b: Int) -> Bool {
  every factor: Int {
    if is_shared(factor, a, b) { factor == 1 }
  }
}
