// Writes what was found about each stretch of a clip.
must not panic

part report_layout

import io
import ./fraction { Range }
import ./frames { Frame, Halves, TicksPerSecond, Time, max_frames }
import ./output { has_written, print_if_full }
import ./stretches { Stretch, first_stretch }
import ./timing { Rate, Timing }

// With `times`, the report has only the new times, one on each line, for another program to read.
pub type Show = all | stretches | times

pub data Settings {
  ticks: TicksPerSecond,
  new_ticks: TicksPerSecond,
  show: Show,
  halves: Halves,
  snap: Bool = false,
}

// One stretch's part of the report. `done` frames of the clip come before it, and `rate_lines` has
// its lines about rates and offsets.
pub data Section { stretch: Stretch, number: Size, done: Size, rate_lines: Text }

// Prints the report. The result is only for claims, and has what it printed about each stretch.
pub fn write(times: [Time], settings: Settings) -> ProofOnly<List<Section>> {
  proved require times.size <= max_frames

  // Every frame is in exactly one stretch, in order.
  claim if succeeds { result.flat_map(section => section.times()) == times }

  // Each stretch is the one that `first_stretch` finds after those before it, and is snapped just
  // when that was asked for.
  claim if succeeds { are_sections_of(result, times, settings) }

  // Snapping moves neither a stretch's ends nor its drops.
  claim if succeeds {
    every section in result {
      section.stretch.frames
        == first_stretch(times[section.done..], settings.ticks, settings.halves).frames
    }
  }

  // It prints those, with one new time for each of their frames, and nothing else.
  claim if succeeds {
    io.printed() == result.flat_map(section => section.text(settings))
  }

  // It only fails if its output is lost.
  claim fails == (io.write_stdout failed _)

  var pending = List<u8>(), done = 0, number = 0
  spec var sections = List<Section>()
  while done < times.size {
    invariant 0 <= number <= done <= times.size
    invariant number == sections.size and done == frames_in(sections)
    invariant sections.flat_map(section => section.times()) == times[..done]
    invariant are_sections_of(sections, times, settings)
    invariant has_written(pending, sections.flat_map(section => section.text(settings)))

    var stretch = first_stretch(times[done..], settings.ticks, settings.halves)
    if settings.snap { stretch = stretch.snapped() }
    number += 1
    rate_lines = if settings.show == :times { "" } else { rates_text(stretch) }
    section = Section { stretch, number, done, rate_lines }
    write_section(edit pending, section, settings)
    spec sections = sections + [section]
    done += section.stretch.frames.size
  }

  io.write_stdout(pending)
  proof_only(sections)
}

fn write_section(edit pending: List<u8>, section: Section, settings: Settings) {
  claim if succeeds { has_written(pending, old pending + section.text(settings)) }

  if settings.show != :times { write_findings(edit pending, section, settings.show) }
  match settings.show {
    :all => {
      pending.extend("  times at {settings.new_ticks} ticks a second:\n")
      write_times(edit pending, section.stretch, settings.new_ticks, "    ")
    }
    :stretches => {}
    :times => write_times(edit pending, section.stretch, settings.new_ticks, "")
  }
}

fn write_findings(edit pending: List<u8>, section: Section, show: Show) {
  claim if succeeds { has_written(pending, old pending + section.findings(show)) }

  stretch = section.stretch
  pending.extend(heading(stretch.frames, section.number, section.done))
  pending.extend(section.rate_lines)
  write_drops(edit pending, stretch.frames, section.done)
  spec before_halves = old pending
    + section.heading()
    + section.rate_lines.bytes
    + drop_lines(stretch.frames, section.done, stretch.frames.size)
  prove has_written(pending, before_halves)
  write_halves(edit pending, stretch, section.done, show)
  prove has_written(pending, before_halves + halves_line(stretch, section.done, show))
  print_if_full(edit pending)
}

// Stretches and frames are numbered from 1, and only the frames that are in the input count.
fn heading(frames: [Frame], number: Size, done: Size) -> Text {
  require frames.size > 0

  if frames.size == 1 {
    return "stretch {number}: frame {done + 1} alone, at tick {frames[0].time}\n"
  }

  var text = "stretch {number}: frames {done + 1} to {done + frames.size}, "
  text.add("ticks {frames[0].time} to {frames[frames.size - 1].time}\n")
  text
}

fn write_drops(edit pending: List<u8>, frames: [Frame], done: Size) {
  require frames.size > 0
  claim if succeeds {
    has_written(pending, old pending + drop_lines(frames, done, frames.size))
  }

  for at in 1..frames.size {
    invariant has_written(pending, old pending + drop_lines(frames, done, at))

    dropped = frames[at].slot - frames[at - 1].slot - 1
    if dropped > 0 {
      pending.extend("  likely dropped: {dropped} before frame {done + at + 1}\n")
      print_if_full(edit pending)
    }
  }
}

fn write_halves(edit pending: List<u8>, stretch: Stretch, done: Size, show: Show) {
  claim if succeeds {
    has_written(pending, old pending + halves_line(stretch, done, show))
  }

  if stretch.halves == :up { return }  // There are none, so don't spend time looking.

  count = stretch.frames.count(frame => stretch.timing.is_rounded_down(frame))
  if count == 0 { return }

  pending.extend("  halves rounded down: {count}")
  if show == :all {
    pending.extend(if count == 1 { " (frame " } else { " (frames " })
    write_half_numbers(edit pending, stretch, done)
    pending.push(')')
  }

  pending.push('\n')
}

// Nearly every frame may be listed, so the line is printed as it grows.
fn write_half_numbers(edit pending: List<u8>, stretch: Stretch, done: Size) {
  claim if succeeds {
    has_written(pending, old pending + half_numbers(stretch, done, stretch.frames.size))
  }

  var is_first = true
  for at, frame in stretch.frames {
    invariant has_written(pending, old pending + half_numbers(stretch, done, at))
    invariant is_first == half_numbers(stretch, done, at).is_empty()

    if stretch.timing.is_rounded_down(frame) {
      if not is_first { pending.extend(", ") }
      pending.extend_number(done + at + 1, 10)
      is_first = false
      print_if_full(edit pending)
    }
  }
}

fn write_times(edit pending: List<u8>, stretch: Stretch, new_ticks: TicksPerSecond, indent: Str) {
  claim if succeeds {
    has_written(
      pending,
      old pending + time_lines(stretch.timing, stretch.frames, new_ticks, indent),
    )
  }

  for at, frame in stretch.frames {
    invariant has_written(
      pending,
      old pending + time_lines(stretch.timing, stretch.frames[..at], new_ticks, indent),
    )

    add_line(edit pending, indent, stretch.timing.retime(frame, new_ticks))
    print_if_full(edit pending)
  }
}

fn add_line(edit pending: List<u8>, indent: Str, time: i128) {
  claim pending == old pending + line(indent, time)

  pending.extend(indent)
  if Int.of(time) is some(narrow) {
    pending.extend_number(narrow, 10)
  } else {
    pending.extend("{time}")
  }

  pending.push('\n')
}

// A frame on its own has no rate to speak of.
fn rates_text(stretch: Stretch) -> Text {
  if stretch.frames.size == 1 { return "" }

  var text = "  rate: {rate_text(stretch.timing.rate)}\n"
  text.add("  offset: {offset_text(stretch.timing)}\n")
  text.add("  possible rates: {range_text(stretch.rates)}\n")
  for other in stretch.standard_alternatives() {
    text.add("  also fits: {rate_text(other.rate)}, offset {offset_text(other)}\n")
  }

  text
}

fn rate_text(rate: Rate) -> Text {
  if rate.seconds == 1 { return "{rate.frames} fps" }
  "{rate.frames}/{rate.seconds} fps ({rate.fraction().decimal(:half_up)})"
}

// The exact time of the first frame, as its timestamp and a correction.
fn offset_text(timing: Timing) -> Text {
  if timing.shift == 0 { return "{timing.first_time} ticks" }
  sign = if timing.shift < 0 { "-" } else { "+" }
  shift = u64(timing.shift.abs())
  tick = 2 * u64(timing.rate.frames)
  common = shift.gcd(tick)
  "{timing.first_time} {sign} {shift / common}/{tick / common} ticks"
}

// The ends are rounded outward, so that no possible rate is left out.
fn range_text(rates: Range) -> Text {
  proved require rates.is_usable()

  low = rates.low.decimal(:floor)
  high = rates.high else {
    return if rates.is_closed { "{low} fps or more" } else { "above {low} fps" }
  }

  "{low} to {high.decimal(:ceiling)} fps"
}
