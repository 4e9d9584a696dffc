expect Fraction(6, 8) == Fraction(3, 4) and "{Fraction(6, 8)}" == "3/4"
expect "{Fraction(0, 5)}" == "0" and "{Fraction(5, 5)}" == "1"

test "a fraction is written in lowest terms" (above: u8, below: u8, times: u32) {
  (numerator, denominator, factor) = (Int(above), Int(below) + 1, Int(times) + 1)
  var common = denominator
  while numerator % common != 0 or denominator % common != 0 { common -= 1 }

  whole = "{numerator / common}"
  expect "{Fraction(numerator * factor, denominator * factor)}"
    == if common == denominator { whole } else { "{whole}/{denominator / common}" }
}
