fn labels(rate: Str, start: Str) -> Labels {
  Labels(
    StandardRate.read(rate) else panic("that isn't a rate"),
    Timecode.read(start) else panic("that isn't a timecode"),
  )
}

fn label(rate: Str, start: Str, place: i128) -> Text { labels(rate, start).at(place).text() }

expect Timecode.read("00:00:00:00") == midnight

expect Timecode.read("23:58:57;119")
  == Timecode { hours: 23, minutes: 58, seconds: 57, frames: 119, is_drop_frame: true }

test "a timecode is only read as it's printed" {
  for text in """
    1:00:00:00 01:0:00:00 01:00:00:0 001:00:00:00 00:00:00:005 00:00:00:0100 24:00:00:00 00:60:00:00
    00:00:60:00 00:00:00 00:00:00:00:00 00;00;00;00 00:00;00:00 00:00:00.00 +0:00:00:00 00:00:00:
    """.words() {
    expect Timecode.read(text) is none
  }
}

expect label("23.976", "01:00:00:00", 24) == "01:00:01:00"
expect label("120", "09:59:59:99", 1) == "09:59:59:100"
expect label("120000/1001", "09:59:59:119", 1) == "10:00:00:00"
expect label("29.97", "00:00:59:29", 1) == "00:01:00:00"
expect label("29.97", "00:00:59;29", 1) == "00:01:00;02"
expect label("29.97", "00:09:59;29", 1) == "00:10:00;00"
expect label("59.94", "00:00:59;59", 1) == "00:01:00;04"
expect label("29.97", "00:00:00;00", 107_892) == "01:00:00;00"
expect label("25", "23:59:59:24", 1) == "00:00:00:00"
expect label("25", "00:00:00:01", 2_160_000_000_000_000_000_000_025) == "00:00:01:01"

expect labels("25", "00:00:00:25") fails :no_such_label
expect labels("100", "00:00:00:100") fails :no_such_label
expect labels("29.97", "00:01:00;01") fails :no_such_label
expect labels("59.94", "10:59:00;03") fails :no_such_label
expect label("59.94", "10:50:00;00", 0) == "10:50:00;00"
expect label("59.94", "10:59:01;00", 0) == "10:59:01;00"
expect labels(each("23.976", "25", "30", "60", "120000/1001"), "00:00:00;00") fails :no_drop_frame

test "a drop-frame day has each label once, in order, and then wraps" {
  (rate, per_second, left_out) = each(("29.97", 30, 2), ("59.94", 60, 4))
  day = labels(rate, "00:00:00;00")
  var place = 0
  for second in 0..86_400 {
    (hours, minutes, seconds) = (second / 3600, second / 60 % 60, second % 60)
    lowest = if seconds == 0 and minutes % 10 != 0 { left_out } else { 0 }
    for frames in lowest..per_second {
      expect day.at(place) == Timecode { hours, minutes, seconds, frames, is_drop_frame: true }
      place += 1
    }
  }

  expect day.at(place) == day.start
}
