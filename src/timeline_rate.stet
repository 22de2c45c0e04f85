// The rate of a timeline, which is one of the standard rates.
must not panic

import ./standards { standard_rates }
import ./timing { Rate }

pub data TimelineRate { frames: Frames, seconds: Seconds }
  where 23 * seconds < frames <= 120 * seconds

type Frames = Int where 1 <= it <= 120_000
type Seconds = Int where 1 <= it <= 1001

pub fn TimelineRate.rate(self) -> Rate {
  claim result.frames == @frames and result.seconds == @seconds

  Rate { frames: @frames, seconds: u64(@seconds) }
}

pub TimelineRate is Shown {
  fn text(self) -> Text {
    if @seconds == 1 { "{@frames}" } else { "{@frames}/{@seconds}" }
  }
}

pub TimelineRate is FromText {
  misfit = "must be a standard rate, such as 25, 24000/1001 or 29.97"

  fn read(text: Str) -> TimelineRate? {
    exact = match text {
      "23.976" => "24000/1001"
      "29.97" => "30000/1001"
      "59.94" => "60000/1001"
      else => text
    }

    for (frames, seconds) in standard_rates {
      rate = TimelineRate { frames, seconds: Int(seconds) }
      if rate.text() == exact { return rate }
    }

    none
  }
}
