// Why ratios can be added and compared as whole numbers of parts.

part of ratio

pub spec fn is_greater(a: Ratio, b: Ratio) -> Bool {
  opaque

  a.numerator.value() * b.denominator.value() > b.numerator.value() * a.denominator.value()
}

pub spec fn is_same(a: Ratio, b: BigFraction) -> Bool {
  opaque

  a.numerator.value() * b.denominator.value() == b.numerator.value() * a.denominator.value()
}

spec fn is_sum(total: Ratio, a: Ratio, b: Ratio) -> Bool {
  opaque

  (below_a, below_b) = (a.denominator.value(), b.denominator.value())
  total.numerator.value() * below_a * below_b
    == (a.numerator.value() * below_b + b.numerator.value() * below_a) * total.denominator.value()
}

pub spec fn is_difference(rest: Ratio, a: Ratio, b: Ratio) -> Bool {
  opaque

  (below_a, below_b) = (a.denominator.value(), b.denominator.value())
  rest.numerator.value() * below_a * below_b
    == (a.numerator.value() * below_b - b.numerator.value() * below_a) * rest.denominator.value()
}

pub proof fn has_one_count(a: Ratio, count: Int, scale: Int) {
  require a.equals(count, scale)
  claim a.count_in(scale) == count
}

pub proof fn counts_compare(a: Ratio, b: Ratio, x: Int, y: Int, scale: Int) {
  require scale > 0, a.equals(x, scale), b.equals(y, scale)

  about is_greater(a, b), a.equals(x, scale), b.equals(y, scale)
  claim is_greater(a, b) == (x > y)
}

pub proof fn counts_zero(a: Ratio, count: Int, scale: Int) {
  require scale > 0, a.equals(count, scale)
  claim (a.numerator.value() == 0) == (count == 0)
}

pub proof fn counts_same(a: Ratio, b: BigFraction, count: Int, scale: Int) {
  require is_same(a, b)

  about is_same(a, b), a.equals(count, scale)
  claim a.equals(count, scale) == b.equals(count, scale)
}

proof fn counts_add(total: Ratio, a: Ratio, b: Ratio, x: Int, y: Int, scale: Int) {
  require is_sum(total, a, b), a.equals(x, scale), b.equals(y, scale)
  claim total.equals(x + y, scale)
}

proof fn totals_add(total: Ratio, a: Ratio, b: Ratio, front: [Ratio], back: [Ratio]) {
  require is_sum(total, a, b), is_total(a, front), is_total(b, back)
  claim is_total(total, front + back)

  terms = front + back
  prove every scale: Scale {
    if terms.all(term => term.is_whole_in(scale.parts)) {
      total.equals(terms.sum(term => term.count_in(scale.parts)), scale.parts)
    }
  } by {
    counts_add(
      total,
      a,
      b,
      front.sum(term => term.count_in(scale.parts)),
      back.sum(term => term.count_in(scale.parts)),
      scale.parts,
    )
  }
}

pub proof fn counts_subtract(rest: Ratio, a: Ratio, b: Ratio, x: Int, y: Int, scale: Int) {
  require is_difference(rest, a, b), a.equals(x, scale), b.equals(y, scale)

  about is_difference(rest, a, b), a.equals(x, scale), b.equals(y, scale)
  claim rest.equals(x - y, scale)
}
