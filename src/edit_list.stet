// Writes which frame a timeline shows at each of its places.
must not panic

part edit_list_layout

import io
import ./cuts { Cut, Cutter, are_cuts_of }
import ./frames { Time, max_frames }
import ./output { has_written, print_if_full }
import ./placer { Place, Placer, TimelineSettings }
import ./timecode { Labels }

// Prints the edit list. The result is only for claims, and has what it was made from.
pub fn write(times: [Time], labels: Labels, settings: TimelineSettings) -> ProofOnly<EditList> {
  proved require 0 < times.size <= max_frames, settings.rate == labels.rate

  // Each frame goes where the rules say, and so is in sync, as any Placer's is.
  claim if succeeds {
    result.steps.size == times.size and are_steps_of(result.steps, times, settings)
  }

  // The stretches are the report's, and each follows the timeline's rate if it can.
  claim if succeeds { have_reported_stretches(result.steps, times, settings) }

  // The cuts cover every place once, in order, and show the last frame that went there.
  claim if succeeds {
    are_cuts_of(result.cuts, result.steps.map(step => step.place))
  }

  // A clip that kept the rate is played whole, and so is one that only has jitter.
  claim if succeeds and settings.is_whole_clip(times) {
    result.cuts == [Cut { place: 0, first: 1, last: times.size }]
  }

  // It prints those, and their totals, and nothing else.
  claim if succeeds { io.printed() == result.text(times, labels) }

  // It only fails if its output is lost.
  claim fails == (io.write_stdout failed _)

  var placer = Placer(times, settings), cutter = Cutter(), pending = List<u8>(), backward = 0
  spec var steps: List<Placer> = [placer]
  for count in 1..times.size {
    invariant steps.size == count and steps[count - 1] == placer
    invariant placer.cursor.index() + 1 == count
      and placer.cursor.is_in(times)
      and placer.settings == settings
    invariant are_steps_of(steps, times, settings)
    invariant have_reported_stretches(steps, times, settings)
    invariant cutter.places == steps.map(step => step.place)
    invariant if settings.is_whole_clip(times) {
      placer.is_playing_whole(times) and cutter.ended == [] and cutter.open.first == 1
    }

    invariant has_written(pending, cut_lines(cutter.ended, labels))
    invariant backward == backward_in(times, count) and 0 <= backward < count

    if times[count] < times[count - 1] { backward += 1 }
    placer.advance(times)
    spec steps = steps + [placer]
    if cutter.add(placer.place) is some(cut) {
      add_cut(edit pending, cut, labels)
      print_if_full(edit pending)
    }
  }

  add_cut(edit pending, cutter.open, labels)
  spec cuts = cutter.ended + [cutter.open]
  prove has_written(pending, cut_lines(cuts, labels))
  prove placer.place + 1 == cutter.open.end() and backward == backward_in(times, times.size)
  prove cutter.held == cuts.sum(cut => cut.held)
  prove cutter.skipped == steps.size - cuts.sum(cut => cut.played())
  add_totals(edit pending, labels, placer.place + 1, cutter.held, cutter.skipped, backward)
  io.write_stdout(pending)
  proof_only(EditList { steps, cuts })
}

fn add_cut(edit pending: List<u8>, cut: Cut, labels: Labels) {
  claim pending == old pending + lines(cut, labels)

  pending.extend("{labels.at(cut.place)} play {cut.first}")
  if cut.last > cut.first { pending.extend(" to {cut.last}") }
  pending.push('\n')
  if cut.held > 0 {
    pending.extend("{labels.at(cut.hold_place())} hold {cut.last} for {cut.held}\n")
  }
}

fn add_totals(
  edit pending: List<u8>,
  labels: Labels,
  length: i128,
  held: i128,
  skipped: Size,
  backward: Size,
) {
  claim pending == old pending + totals(labels, length, held, skipped, backward)

  pending.extend("timeline at {labels.rate} fps: length {length}, held {held}, skipped {skipped}")
  if backward > 0 { pending.extend(", backward {backward}") }
  pending.push('\n')
}
