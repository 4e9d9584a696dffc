expect BigFraction(6, 8) == BigFraction(3, 4) and "{BigFraction(6, 8)}" == "3/4"
expect "{BigFraction(0, 5)}" == "0" and "{BigFraction(5, 5)}" == "1"

type Part = Int where 1 <= it <= 6

test "a sum is exact, and its lowest terms are those of a plain one" (terms: List<(i8, Part)>) {
  sixtieths = terms.sum(((above, below)) => Int(above) * (60 / below))
  common = sixtieths.gcd(60)
  total = sum(terms, ((above, below)) => Ratio(Integer.from_int(above), Integer.from_int(below)))
    .in_lowest_terms()
  expect total.numerator.to_int() == sixtieths / common
  expect total.denominator.to_int() == 60 / common
}
