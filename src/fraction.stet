// Exact fractions, and the simplest one in a range.

pub data Fraction { numerator: i128, denominator: i128 } where denominator > 0

// The fractions that are above `low` and below `high`, or just above `low` if there's no `high`.
pub data Range { low: Fraction, high: Fraction? } where low.numerator >= 0

pub fn Fraction.new(numerator: i128, denominator: i128) -> Fraction {
  require denominator > 0

  Fraction { numerator, denominator }
}

pub fn Fraction.is_below(self, other: Fraction) -> Bool {
  @numerator * other.denominator < other.numerator * @denominator
}

pub fn Range.has(self, fraction: Fraction) -> Bool {
  if @high is some(high) and not fraction.is_below(high) { return false }
  @low.is_below(fraction)
}

// A fraction for claims, whose numbers have no limit.
pub spec data Ratio { numerator: Int, denominator: Int }

pub spec fn Fraction.ratio(self) -> Ratio {
  Ratio { numerator: @numerator, denominator: @denominator }
}

pub spec fn Range.holds(self, ratio: Ratio) -> Bool {
  if @high is some(high)
      and ratio.numerator * high.denominator >= high.numerator * ratio.denominator {
    return false
  }

  ratio.denominator > 0 and @low.numerator * ratio.denominator < ratio.numerator * @low.denominator
}

// Returns the fraction in the range that has the smallest denominator, and of those the lowest.
//
// Each call finds one term of its continued fraction. The numbers shrink as in Euclid's algorithm,
// so 64-bit ones take fewer than 100 calls.
pub fn Range.simplest(self) -> Fraction {
  require if @high is some(high) { @low.is_below(high) }
  claim @holds(result.ratio())
  claim every other: Ratio {
    if @holds(other) {
      result.denominator <= other.denominator and result.numerator <= other.numerator
    }
  }

  whole = @low.numerator / @low.denominator
  high = @high else return Fraction(whole + 1, 1)
  high_rest = high.numerator - whole * high.denominator
  if high_rest > high.denominator { return Fraction(whole + 1, 1) }

  // The range has no whole number. Take away the whole part, and turn the rest upside down.
  low_rest = @low.numerator - whole * @low.denominator
  inverted = Range {
    low: Fraction(high.denominator, high_rest),
    high: if low_rest > 0 { Fraction(@low.denominator, low_rest) } else { none },
  }

  rest = inverted.simplest()

  // Any other fraction in the range turns into one in the inverted range, so it's no simpler.
  prove every other: Ratio {
    if @holds(other) {
      rest.numerator <= other.denominator
        and whole * rest.numerator + rest.denominator <= other.numerator
    }
  } by {
    prove inverted.holds(Ratio {
      numerator: other.denominator,
      denominator: other.numerator - whole * other.denominator,
    })
  }

  Fraction(whole * rest.numerator + rest.denominator, rest.numerator)
}

// Writes a fraction that isn't negative with six decimal places.
pub fn Fraction.decimal(self, rounding: Round) -> Text {
  require @numerator >= 0

  millionths = (@numerator * 1_000_000).div_round(@denominator, rounding) else never
  "{millionths / 1_000_000}.{Int(millionths % 1_000_000).zero_pad(6)}"
}
