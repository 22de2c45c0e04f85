fn near(frames: Int, seconds: u64) -> Text {
  standard = near_standard(Rate { frames, seconds }) else return "none"
  "{standard.frames}/{standard.seconds}"
}

expect near(983, 41) == "24000/1001"
expect near(119, 1) == "120000/1001"
expect near(15, 1) == "none"

// The 1% is of the standard rate, and is compared exactly.
expect near(99, 1) == "100/1"
expect near(101, 1) == "100/1"
expect near(98, 1) == "none"
expect near(98_999_999_999_999_999, 1_000_000_000_000_000) == "none"
expect near(101_000_000_000_000_001, 1_000_000_000_000_000) == "none"

// 24012/1001 is halfway between 24000/1001 and 24.
expect near(24_012, 1001) == "24000/1001"
expect near(24_012_000_000_000_001, 1_001_000_000_000_000) == "24/1"

test "a standard rate is nearest to itself" {
  rate = each(standard_rates)
  expect near_standard(rate) == rate
}

// These are the ends of the ranges.
expect near(9_000_000_000_000_000_000, 1) == "none"
expect near(1, u64.max_value()) == "none"
expect near(9_000_000_000_000_000_000, 90_000_000_000_000_001) == "100/1"

fn exact(name: Str) -> Text? { StandardRate.read(name).map(rate => rate.text()) }

test "a standard rate is named as the report writes it" {
  whole = "24 25 30 48 50 60 100 120"
  fractional = "24000/1001 30000/1001 48000/1001 60000/1001 120000/1001"
  for name in "{whole} {fractional}".words() { expect exact(name) == name }
}

expect StandardRate.read("23.976") == Rate { frames: 24000, seconds: 1001 }
expect exact("29.97") == "30000/1001"
expect exact("59.94") == "60000/1001"

test "nothing else is a timeline's rate" {
  name = each("", "0", "26", "025", "+25", " 25", "25/1", "25.0", "23.98", "119.88", "25000/1001")
  expect StandardRate.read(name) is none
}
