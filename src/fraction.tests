expect Fraction(6, 8) == Fraction(3, 4) and "{Fraction(6, 8)}" == "3/4"
expect "{Fraction(0, 5)}" == "0" and "{Fraction(5, 5)}" == "1"
