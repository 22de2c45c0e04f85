fn near(frames: Int, seconds: u64) -> Text {
  standard = near_standard(Rate { frames, seconds }) else return "none"
  "{standard.frames}/{standard.seconds}"
}

expect near(983, 41) == "24000/1001"
expect near(119, 1) == "120000/1001"
expect near(15, 1) == "none"

// The 1% is of the standard rate, and is compared exactly.
expect near(99, 1) == "100/1"
expect near(101, 1) == "100/1"
expect near(98, 1) == "none"
expect near(98_999_999_999_999_999, 1_000_000_000_000_000) == "none"
expect near(101_000_000_000_000_001, 1_000_000_000_000_000) == "none"

// 24012/1001 is halfway between 24000/1001 and 24.
expect near(24_012, 1001) == "24000/1001"
expect near(24_012_000_000_000_001, 1_001_000_000_000_000) == "24/1"

test "a standard rate is nearest to itself" {
  (frames, seconds) = standard_rates[each(0..standard_rates.size)]
  expect near(frames, seconds) == "{frames}/{seconds}"
}

// These are the ends of the ranges.
expect near(9_000_000_000_000_000_000, 1) == "none"
expect near(1, u64.max_value()) == "none"
expect near(9_000_000_000_000_000_000, 90_000_000_000_000_001) == "100/1"
