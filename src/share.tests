fn tiny(digits: F64, places: Size) -> Share {
  var share = Share.of(digits)
  for _ in 0..places { share = share.over(Share.of(10.0)) }
  share
}

expect "{tiny(3.994695, 2)}" == "0.039946950" and "{tiny(7.611112, 4)}" == "0.000761111"
expect "{Share.of(1.0)}" == "1.000000000" and "{Share.zero()}" == "0.000000000"
expect "{tiny(7.611112, 5)}" == "7.61111e-5" and "{tiny(2.5, 50_000)}" == "2.50000e-50000"
expect "{tiny(9.999999, 400)}" == "1.00000e-399" and "{tiny(1.0, 400)}" == "1.00000e-400"
expect tiny(1.0, 400).to_float() == 0.0 and Share.zero().to_float() == 0.0

// Products and quotients of these still fit a float, and span several steps of the radix.
data Number { digits: u16, exponent: Int } where -480 <= exponent <= 480

fn Number.float(self) -> F64 { F64(@digits).ldexp(@exponent) }

fn Number.share(self) -> Share {
  quarter = Share.of(F64(1).ldexp(@exponent / 4))
  Share.of(F64(@digits).ldexp(@exponent % 4))
    .times(quarter.times(quarter))
    .times(quarter)
    .times(quarter)
}

test "shares round just as floats do, wherever floats reach" (a: Number, b: Number) {
  (x, y) = (a.share(), b.share())
  expect x.plus(y).to_float() == a.float() + b.float()
  expect x.times(y).to_float() == a.float() * b.float()
  if b.digits > 0 { expect x.over(y).to_float() == a.float() / b.float() }
}

test "a sum keeps both terms on either side of a change of scale" {
  exponent = each(-385, -384, -129, -128, 127, 128)
  (a, b) =
    (Number { digits: 1, exponent }, Number { digits: 1, exponent: exponent - each(0, 1, 50) })
  expect a.share().plus(b.share()).to_float() == a.float() + b.float()
  expect b.share().plus(a.share()).to_float() == a.float() + b.float()
}
