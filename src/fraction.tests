fn between(a: i128, b: i128, c: i128, d: i128) -> Range {
  Range { low: Fraction(a, b), high: Fraction(c, d) }
}

expect between(23_976_023, 1_000_000, 23_976_025, 1_000_000).simplest() == Fraction(24000, 1001)
expect between(55, 1, 63, 1).simplest() == Fraction(56, 1)
expect Range { low: Fraction(0, 1), high: none }.simplest() == Fraction(1, 1)

// Neither end is in the range.
expect between(24, 1, 25, 1).simplest() == Fraction(49, 2)
expect between(0, 1, 1, 9).simplest() == Fraction(1, 10)

fn closed(range: Range) -> Range { Range { ..range, is_closed: true } }

// A closed range has both ends, which may be the same.
expect closed(between(24, 1, 25, 1)).simplest() == Fraction(24, 1)
expect closed(between(49, 2, 25, 1)).simplest() == Fraction(25, 1)
expect closed(between(48000, 2002, 24000, 1001)).simplest() == Fraction(24000, 1001)
expect closed(Range { low: Fraction(1000, 1), high: none }).simplest() == Fraction(1000, 1)

test "neighboring ratios of Fibonacci numbers, which take the most steps" {
  var a = i128(1), b = i128(1)
  for _ in 0..90 { (a, b) = (b, a + b) }
  expect between(b, a, a + b, b).simplest() == Fraction(a + 2 * b, a + b)
  expect closed(between(b, a, a + b, b)).simplest() == Fraction(b, a)
  expect closed(between(a + b, b, a + b, b)).simplest() == Fraction(a + b, b)
}

test "the simplest fraction is the first that a search by denominator finds" {
  for a in 0..12 {
    for b in 1..12 {
      for c in 1..12 {
        for d in 1..12 {
          range = between(a, b, c, d)
          if a * d < c * b { expect range.simplest() == search(range) }
          if a * d <= c * b { expect closed(range).simplest() == search(closed(range)) }
        }
      }
    }
  }
}

fn search(range: Range) -> Fraction {
  for denominator in 1..24 {
    for numerator in 0..24 {
      if range.has(Fraction(numerator, denominator)) { return Fraction(numerator, denominator) }
    }
  }

  panic("the range is too narrow to search")
}

expect Fraction(24000, 1001).decimal(:floor) == "23.976023"
expect Fraction(24000, 1001).decimal(:ceiling) == "23.976024"
expect Fraction(1, 200).decimal(:half_up) == "0.005000"
