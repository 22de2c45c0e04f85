// Writes which frame a timeline shows at each of its places.
must not panic

import io
import ./cuts { Cut, Cutter }
import ./frames { Halves, TicksPerSecond, Time, max_frames }
import ./output { print_if_full }
import ./placer { Placer, Settings }
import ./timecode { Labels }

pub fn write(times: [Time], labels: Labels, ticks: TicksPerSecond, halves: Halves) {
  proved require 0 < times.size <= max_frames

  settings = Settings { rate: labels.rate, ticks, halves }
  var placer = Placer(times, settings), cutter = Cutter(), pending = List<u8>()
  for _ in 1..times.size {
    placer.advance(times)
    if cutter.add(placer.place) is some(cut) {
      add_cut(edit pending, cut, labels)
      print_if_full(edit pending)
    }
  }

  add_cut(edit pending, cutter.open, labels)
  pending.extend("timeline at {settings.rate} fps: length {placer.place + 1}, ")
  pending.extend("held {cutter.held}, skipped {cutter.skipped}\n")
  io.write_stdout(pending)
}

fn add_cut(edit pending: List<u8>, cut: Cut, labels: Labels) {
  pending.extend("{labels.at(cut.place)} play {cut.first}")
  if cut.last > cut.first { pending.extend(" to {cut.last}") }
  pending.push('\n')
  if cut.held > 0 {
    pending.extend("{labels.at(cut.hold_place())} hold {cut.last} for {cut.held}\n")
  }
}
