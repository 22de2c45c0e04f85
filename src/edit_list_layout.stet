// What an edit list is made of. Only claims use this.
part of edit_list

// `steps` has the placer as it was at each frame.
pub spec data EditList { steps: List<Placer>, cuts: List<Cut> }

// Whether they have the clip's frames, in order, each placed after the one before it.
spec fn are_steps_of(steps: [Placer], times: [Time], settings: TimelineSettings) -> Bool {
  steps.size > 0
    and steps[0].is_first(times, settings)
    and (every at, step in steps { step.cursor.index() == at and step.cursor.is_in(times) })
    and every at in 1..steps.size {
      steps[at].follows(steps[at - 1]) and steps[at - 1].place <= steps[at].place
    }
}

spec fn have_reported_stretches(
  steps: [Placer],
  times: [Time],
  settings: TimelineSettings,
) -> Bool {
  every step in steps { step.cursor.has_reported_stretch(times, settings) }
}

spec fn EditList.text(self, times: [Time], labels: Labels) -> [u8] {
  last = @cuts.last() else return []
  held = @cuts.sum(cut => cut.held)
  skipped = @steps.size - @cuts.sum(cut => cut.played())
  cut_lines(@cuts, labels)
    + totals(labels, last.end(), held, skipped, backward_in(times, times.size))
}

// How many of the first `count` timestamps are less than the one just before.
spec fn backward_in(times: [Time], count: Int) -> Int {
  if not 2 <= count <= times.size { return 0 }
  backward_in(times, count - 1) + if times[count - 1] < times[count - 2] { 1 } else { 0 }
}

spec fn cut_lines(cuts: [Cut], labels: Labels) -> [u8] { cuts.flat_map(cut => lines(cut, labels)) }

spec fn lines(cut: Cut, labels: Labels) -> [u8] {
  to = if cut.first == cut.last { "".bytes } else { " to {cut.last}".bytes }
  play = label(labels, cut.place) + " play {cut.first}".bytes + to + ['\n']
  if cut.held == 0 { return play }
  play + label(labels, cut.end() - cut.held) + " hold {cut.last} for {cut.held}\n".bytes
}

spec fn label(labels: Labels, place: Int) -> [u8] {
  labels.start.after(place, labels.rate).written()
}

spec fn totals(labels: Labels, length: Int, held: Int, skipped: Int, backward: Int) -> [u8] {
  rate = labels.rate
  over = if rate.seconds == 1 { "".bytes } else { "/{rate.seconds}".bytes }
  warning = if backward == 0 { "".bytes } else { ", backward {backward}".bytes }
  "timeline at {rate.frames}".bytes
    + over
    + " fps: length {length}, held {held}, skipped {skipped}".bytes
    + warning
    + ['\n']
}
