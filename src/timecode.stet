// Labels a timeline's places with timecodes.
must not panic

part timecode_rules

import ./standards { StandardRate }
import ./timing { Rate }

pub data Timecode {
  hours: Hour,
  minutes: Sixty,
  seconds: Sixty,
  frames: FrameLabel,
  is_drop_frame: Bool,
}

type Hour = Int where 0 <= it < 24
type Sixty = Int where 0 <= it < 60
type FrameLabel = Int where 0 <= it < 1000

pub const midnight = Timecode { hours: 0, minutes: 0, seconds: 0, frames: 0, is_drop_frame: false }

pub Timecode is Shown {
  fn text(self) -> Text {
    claim result.bytes == @written()

    mark = if @is_drop_frame { ";" } else { ":" }
    "{@hours.zero_pad(2)}:{@minutes.zero_pad(2)}:{@seconds.zero_pad(2)}{mark}{@frames.zero_pad(2)}"
  }
}

const marks = ascii_set(":;")

pub Timecode is FromText {
  misfit = "must be a timecode, such as 01:00:00:00, or 01:00:00;00 for drop-frame"

  fn read(text: Str) -> Timecode? {
    claim if result is some(timecode) { timecode.written() == text.bytes }

    [hours, minutes, seconds, frames] = text.split_in(marks) else return none
    timecode = Timecode {
      hours: try Hour.of(try hours.parse_digits(10)),
      minutes: try Sixty.of(try minutes.parse_digits(10)),
      seconds: try Sixty.of(try seconds.parse_digits(10)),
      frames: try FrameLabel.of(try frames.parse_digits(10)),
      is_drop_frame: text.has(';'),
    }

    // This refuses the wrong number of digits, and a semicolon in the wrong place.
    if timecode.text() == text { timecode } else { none }
  }
}

// Why a timeline can't start at a timecode.
pub table BadStart | message: LogLine {
  no_drop_frame    | "--start can only be drop-frame with --timeline 30000/1001 or 60000/1001"
  no_such_label    | "--start isn't a timecode that this timeline has"
}

// A timeline's labels. A second has `per_second` of them, but the first `left_out` are missing from
// each minute that isn't a multiple of ten.
pub type Labels {
  pub readonly rate: StandardRate,
  pub readonly start: Timecode,
  per_second: PerSecond,
  left_out: LeftOut,
}
  claim @start.is_label_at(@rate)
  claim (@per_second - 1) * @rate.seconds < @rate.frames <= @per_second * @rate.seconds
  claim @left_out == if @start.is_drop_frame { left_out_at(@rate) } else { 0 }

type PerSecond = Int where 24 <= it <= 120
type LeftOut = Int where 0 <= it <= 4

pub fn Labels.new(rate: StandardRate, start: Timecode) -> Labels {
  claim succeeds == start.is_label_at(rate)
  claim if succeeds { result.rate == rate and result.start == start }

  per_second = rate.frames.ceil_div(Int(rate.seconds))
  left_out = match (start.is_drop_frame, rate.frames, rate.seconds) {
    (false, _, _) => 0
    (true, 30000, 1001) => 2
    (true, 60000, 1001) => 4
    else => fail BadStart.no_drop_frame
  }

  lowest = if start.seconds == 0 and start.minutes % 10 != 0 { left_out } else { 0 }
  if not lowest <= start.frames < per_second { fail BadStart.no_such_label }
  Labels { rate, start, per_second, left_out }
}

// Returns a place's label. Places are numbered from 0.
pub fn Labels.at(self, place: i128) -> Timecode {
  claim if place >= 0 { result == @start.after(place, @rate) } by {
    numbers_count_on(self, place)
    numbers_differ(self, result, @start.after(place, @rate))
  }

  per_day = 144 * @per_ten_minutes()
  @label((@number(@start) + Int(place.floor_mod(per_day))) % per_day)
}

fn Labels.per_ten_minutes(self) -> Int { 600 * @per_second - 9 * @left_out }

// How many of a day's labels come before this one.
fn Labels.number(self, label: Timecode) -> Int {
  minutes = 60 * label.hours + label.minutes
  (60 * minutes + label.seconds) * @per_second + label.frames - (minutes - minutes / 10) * @left_out
}

// The label that has this many before it in the day.
fn Labels.label(self, number: Int) -> Timecode {
  proved require 0 <= number < 144 * @per_ten_minutes()
  claim @has(result) and @number(result) == number

  tens = number / @per_ten_minutes()
  in_ten = number % @per_ten_minutes()

  // The first of ten minutes has all its labels, and the others are short.
  short_minute = 60 * @per_second - @left_out
  units = max(in_ten - @left_out, 0) / short_minute
  in_minute = in_ten - units * short_minute
  Timecode {
    hours: tens / 6,
    minutes: tens % 6 * 10 + units,
    seconds: in_minute / @per_second,
    frames: in_minute % @per_second,
    is_drop_frame: @start.is_drop_frame,
  }
}
