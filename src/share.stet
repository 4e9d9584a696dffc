// A number with a float's precision, and an exponent that doesn't run out. A sampler that mixes
// slowly can visit a state 10^-1000 of the time, and the other states' shares depend on that.

// It's `fraction * radix^scale`, where the fraction is from `low` up to `high`, unless it's 0.
pub type Share { fraction: F64, scale: Int }

const radix_bits = 256
const radix = F64(1).ldexp(radix_bits)
const high = radix.sqrt()
const low = 1.0 / high

// Zero's scale is below any other, so a sum needs no case for it.
const zero_scale = -(1 << 40)

// The nearest float, which is 0 for a share that's under about 10^-323.
pub fn Share.to_float(self) -> F64 { @fraction.ldexp(@scale * radix_bits) }

// A share has nine places, as in 0.039946950, or if it's tiny six digits, as in 2.55981e-955.
pub Share is Shown {
  fn text(self) -> Text {
    if @is_zero() or @to_float() >= 0.0001 { return @to_float().to_fixed(9) }
    log = @fraction.log10() + F64(@scale) * radix.log10()
    exponent = log.floor().to_int() else panic("a share's logarithm is finite")
    digits = F64(10).pow(log - log.floor()).to_fixed(5)
    if digits == "10.00000" { "1.00000e{exponent + 1}" } else { "{digits}e{exponent}" }
  }
}

internal fn Share.zero() -> Share { Share { fraction: 0.0, scale: zero_scale } }

internal fn Share.of(number: F64) -> Share {
  require number == 0.0 or 1.0 / radix <= number <= radix

  if number == 0.0 { Share.zero() } else { rescaled(number, 0) }
}

internal fn Share.is_zero(self) -> Bool { @fraction == 0.0 }

internal inline fn Share.plus(self, other: Share) -> Share {
  if @scale == other.scale { return rescaled(@fraction + other.fraction, @scale) }
  (larger, smaller) = if @scale > other.scale { (self, other) } else { (other, self) }
  if larger.scale - smaller.scale > 1 { return larger }
  rescaled(larger.fraction + smaller.fraction / radix, larger.scale)
}

internal inline fn Share.times(self, other: Share) -> Share {
  rescaled(@fraction * other.fraction, @scale + other.scale)
}

internal fn Share.over(self, other: Share) -> Share {
  require not other.is_zero()

  rescaled(@fraction / other.fraction, @scale - other.scale)
}

// `fraction` is no more than one step of the radix out of range.
inline fn rescaled(fraction: F64, scale: Int) -> Share {
  if fraction >= high {
    return Share { fraction: fraction / radix, scale: scale + 1 }
  }

  if fraction >= low { return Share { fraction, scale } }
  if fraction == 0.0 {
    Share.zero()
  } else {
    Share { fraction: fraction * radix, scale: scale - 1 }
  }
}

internal fn sum(shares: [Share]) -> Share {
  var total = Share.zero()
  for share in shares { total = total.plus(share) }
  total
}
