// Writes what was found about each stretch of a clip.
import ./fraction { Range }
import ./frames { TicksPerSecond, Time }
import ./stretches { Stretch, first_stretch }
import ./timing { Rate, Timing }

// With `times`, the report has only the new times, one on each line, for another program to read.
pub type Show = all | stretches | times

pub data Settings { ticks: TicksPerSecond, new_ticks: TicksPerSecond, show: Show }

const chunk_bytes = 1 << 16

pub fn write<E>(times: [Time], settings: Settings, add: fn([u8]) fails E) {
  var done = 0, number = 0
  while done < times.size {
    stretch = first_stretch(times[done..], settings.ticks)
    number += 1
    match settings.show {
      :all => {
        add(describe(stretch, number, done + 1))
        add("  times at {settings.new_ticks} ticks a second:\n")
        write_times(stretch, settings.new_ticks, "    ", add)
      }
      :stretches => add(describe(stretch, number, done + 1))
      :times => write_times(stretch, settings.new_ticks, "", add)
    }

    done += stretch.frames.size
  }
}

fn write_times<E>(stretch: Stretch, new_ticks: TicksPerSecond, indent: Str, add: fn([u8]) fails E) {
  var chunk = List<u8>()
  for frame in stretch.frames {
    time = stretch.timing.retime(frame, new_ticks)
    chunk.extend(indent)
    if Int.of(time) is some(narrow) {
      chunk.extend_number(narrow, 10)
    } else {
      chunk.extend("{time}")
    }

    chunk.push('\n')
    if chunk.size >= chunk_bytes {
      add(chunk)
      chunk.clear()
    }
  }

  add(chunk)
}

// Stretches and frames are numbered from 1, and only the frames that are in the input count.
fn describe(stretch: Stretch, number: Int, first_frame: Int) -> Text {
  frames = stretch.frames
  if frames.size == 1 {
    return "stretch {number}: frame {first_frame} alone, at tick {frames[0].time}\n"
  }

  var text = "stretch {number}: frames {first_frame} to {first_frame + frames.size - 1}, "
  text.add("ticks {frames[0].time} to {frames[frames.size - 1].time}\n")
  text.add("  rate: {rate_text(stretch.timing.rate)}\n")
  text.add("  offset: {offset_text(stretch.timing)}\n")
  text.add("  possible rates: {range_text(stretch.rates)}\n")
  for other in stretch.standard_alternatives() {
    text.add("  also fits: {rate_text(other.rate)}, offset {offset_text(other)}\n")
  }

  for at in 1..frames.size {
    dropped = frames[at].slot - frames[at - 1].slot - 1
    if dropped > 0 {
      text.add("  likely dropped: {dropped} before frame {first_frame + at}\n")
    }
  }

  text
}

fn rate_text(rate: Rate) -> Text {
  if rate.seconds == 1 { return "{rate.frames} fps" }
  "{rate.frames}/{rate.seconds} fps ({rate.fraction().decimal(:half_up)})"
}

// The exact time of the first frame, as its timestamp and a correction.
fn offset_text(timing: Timing) -> Text {
  if timing.shift == 0 { return "{timing.first_time} ticks" }
  sign = if timing.shift < 0 { "-" } else { "+" }
  common = timing.shift.gcd(timing.rate.frames)
  "{timing.first_time} {sign} {timing.shift.abs() / common}/{timing.rate.frames / common} ticks"
}

// The ends are rounded outward, so that no possible rate is left out.
fn range_text(rates: Range) -> Text {
  proved require rates.is_usable()

  low = rates.low.decimal(:floor)
  high = rates.high else return "above {low} fps"
  "{low} to {high.decimal(:ceiling)} fps"
}
