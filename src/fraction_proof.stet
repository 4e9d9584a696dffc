// Why a Fraction is in lowest terms, and why a number has only one such form.

part of fraction

// A factor that was left after dividing by `common` would make a greater common divisor.
proof fn none_is_left(a: Int, b: Int, common: Int, factor: Int) {
  require a >= 0, b > 0, common == a.gcd(b), is_shared(factor, a / common, b / common)
  claim factor == 1

  prove a % (factor * common) == 0 and b % (factor * common) == 0
}

proof fn sum_keeps_factors(a: Int, b: Int, factor: Int) {
  require a >= 0, b >= 0, is_shared(factor, a, b)
  claim (a + b) % factor == 0
}

// Any x/y that equals a/b, which is in lowest terms, is that scaled by a whole number. Euclid's
// algorithm finds it.
spec fn scale(a: Int, b: Int, x: Int, y: Int) -> Int {
  require 0 <= a <= Int.max_value(),
    0 <= b <= Int.max_value(),
    share_no_factor(a, b),
    a * y == x * b
  decreases a + b
  claim x == result * a and y == result * b

  prove not is_shared(2, a, b)

  if a == 0 {
    prove is_shared(b, a, b)
    return y
  }

  if b == 0 {
    prove is_shared(a, a, b)
    return x
  }

  if a <= b {
    prove every factor: Int {
      if is_shared(factor, a, b - a) { is_shared(factor, a, b) }
    } by {
      sum_keeps_factors(a, b - a, factor)
    }

    scale(a, b - a, x, y - x)
  } else {
    prove every factor: Int {
      if is_shared(factor, a - b, b) { is_shared(factor, a, b) }
    } by {
      sum_keeps_factors(a - b, b, factor)
    }

    scale(a - b, b, x - y, y)
  }
}
