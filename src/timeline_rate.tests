fn exact(name: Str) -> Text? { TimelineRate.read(name).map(rate => rate.text()) }

test "a standard rate is named as the report writes it" {
  whole = "24 25 30 48 50 60 100 120"
  fractional = "24000/1001 30000/1001 48000/1001 60000/1001 120000/1001"
  for name in "{whole} {fractional}".words() { expect exact(name) == name }
}

expect TimelineRate.read("23.976") == TimelineRate { frames: 24000, seconds: 1001 }
expect exact("29.97") == "30000/1001"
expect exact("59.94") == "60000/1001"

test "nothing else is a timeline's rate" {
  name = each("", "0", "26", "025", "+25", " 25", "25/1", "25.0", "23.98", "119.88", "25000/1001")
  expect TimelineRate.read(name) is none
}
