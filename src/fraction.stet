// Exact fractions, and the simplest one in a range.
must not panic

pub data Fraction { numerator: i128, denominator: i128 } where denominator > 0

// The fractions that are above `low` and below `high`, or just above `low` if there's no `high`. A
// closed range has its ends too.
pub data Range { low: Fraction, high: Fraction?, is_closed: Bool = false } where low.numerator >= 0

pub fn Fraction.new(numerator: i128, denominator: i128) -> Fraction {
  require denominator > 0

  Fraction { numerator, denominator }
}

// The product of two numbers up to this fits in 128 bits.
const max_term: i128 = 13_000_000_000_000_000_000

pub spec fn Fraction.is_small(self) -> Bool {
  0 <= @numerator <= max_term and @denominator <= max_term
}

// Whether two numbers are in order, where a closed range lets them be equal.
spec fn Range.orders(self, less: Int, more: Int) -> Bool {
  if @is_closed { less <= more } else { less < more }
}

// Whether it has some fractions, and its ends are small enough to compare.
pub spec fn Range.is_usable(self) -> Bool {
  if @high is some(high)
      and not (high.is_small()
        and @orders(@low.numerator * high.denominator, high.numerator * @low.denominator)) {
    return false
  }

  @low.is_small()
}

pub fn Fraction.is_below(self, other: Fraction) -> Bool {
  proved require @is_small(), other.is_small()

  @numerator * other.denominator < other.numerator * @denominator
}

// This is inline because a report asks it about every standard rate for each stretch.
pub inline fn Range.has(self, fraction: Fraction) -> Bool {
  proved require @is_usable(), fraction.is_small()
  claim result == @holds(fraction.ratio())

  if @is_closed {
    if @high is some(high) and high.is_below(fraction) { return false }
    return not fraction.is_below(@low)
  }

  if @high is some(high) and not fraction.is_below(high) { return false }
  @low.is_below(fraction)
}

// A fraction for claims, whose numbers have no limit.
pub spec data Ratio { numerator: Int, denominator: Int }

pub spec fn Fraction.ratio(self) -> Ratio {
  Ratio { numerator: @numerator, denominator: @denominator }
}

pub spec fn Range.holds(self, ratio: Ratio) -> Bool {
  if @high is some(high)
      and not @orders(ratio.numerator * high.denominator, high.numerator * ratio.denominator) {
    return false
  }

  ratio.denominator > 0
    and @orders(@low.numerator * ratio.denominator, ratio.numerator * @low.denominator)
}

// A fraction in the range that's made by adding its ends' numerators, and their denominators.
pub spec fn Range.mediant(self) -> Ratio {
  high = @high else return Ratio { numerator: @low.numerator + 1, denominator: @low.denominator }
  Ratio {
    numerator: @low.numerator + high.numerator,
    denominator: @low.denominator + high.denominator,
  }
}

// Each call of `simplest` at least halves its mediant's weight, which starts below 2^max_calls.
spec fn Ratio.weight(self) -> Int {
  @numerator * @denominator * if @numerator < @denominator { 2 } else { 1 }
}

proof fn weight_halves(ratio: Ratio, whole: Int, calls_left: Int) {
  spec rest = ratio.numerator - whole * ratio.denominator

  require 0 <= whole, 0 < rest < ratio.denominator, calls_left >= 0
  require ratio.numerator <= 2 * max_term, ratio.denominator <= 2 * max_term
  require calls_left == max_calls or ratio.weight() < 2.power(calls_left)

  claim calls_left > 0
  claim Ratio { numerator: ratio.denominator, denominator: rest }.weight() < 2.power(calls_left - 1)
}

const max_calls = 131
type Calls = Int where 0 <= it <= max_calls

// Returns the fraction in the range that has the smallest denominator, and of those the lowest.
//
// Each call finds one term of its continued fraction. The numbers shrink as in Euclid's algorithm,
// so `calls_left` never runs out. It's only there to show that the stack doesn't either.
pub fn Range.simplest(self, calls_left: Calls = max_calls) -> Fraction {
  proved require @is_usable()
  proved require calls_left == max_calls
    or @high is none
    or @mediant().weight() < 2.power(calls_left)
  decreases calls_left
  claim @holds(result.ratio())
  claim result.numerator <= @mediant().numerator and result.denominator <= @mediant().denominator
  claim every other: Ratio {
    if @holds(other) {
      result.denominator <= other.denominator and result.numerator <= other.numerator
    }
  }

  whole = @low.numerator / @low.denominator
  low_rest = @low.numerator - whole * @low.denominator
  if @is_closed and low_rest == 0 { return Fraction(whole, 1) }

  high = @high else return Fraction(whole + 1, 1)
  high_rest = high.numerator - whole * high.denominator
  if high_rest > high.denominator or (@is_closed and high_rest == high.denominator) {
    return Fraction(whole + 1, 1)
  }

  // The range has no whole number. Take away the whole part, and turn the rest upside down.
  inverted = Range {
    low: Fraction(high.denominator, high_rest),
    high: if low_rest > 0 { Fraction(@low.denominator, low_rest) } else { none },
    is_closed: @is_closed,
  }

  proof weight_halves(@mediant(), whole, calls_left)
  rest = inverted.simplest(calls_left - 1)

  // Any other fraction in the range turns into one in the inverted range, so it's no simpler.
  prove every other: Ratio {
    if @holds(other) {
      rest.numerator <= other.denominator
        and whole * rest.numerator + rest.denominator <= other.numerator
    }
  } by {
    prove inverted.holds(Ratio {
      numerator: other.denominator,
      denominator: other.numerator - whole * other.denominator,
    })
  }

  Fraction(whole * rest.numerator + rest.denominator, rest.numerator)
}

// Writes a fraction that isn't negative with six decimal places.
pub fn Fraction.decimal(self, rounding: Round) -> Text {
  require @numerator >= 0
  proved require @numerator <= max_term

  millionths = (@numerator * 1_000_000).div_round(@denominator, rounding) else never
  "{millionths / 1_000_000}.{Int(millionths % 1_000_000).zero_pad(6)}"
}
