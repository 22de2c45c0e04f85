// Returns each cut's fields, and the counts of held places and skipped frames.
fn cut(places: [i128]) -> (List<(Place, Int, Int, Place)>, i128, Int) {
  var cutter = Cutter()
  ended = places[1..].filter_map(place => cutter.add(place))
  cuts = (ended + [cutter.open]).map(cut => (cut.place, Int(cut.first), Int(cut.last), cut.held))
  (cuts, cutter.held, cutter.skipped)
}

expect cut([0]) == ([(0, 1, 1, 0)], 0, 0)
expect cut([0, 1, 2]) == ([(0, 1, 3, 0)], 0, 0)
expect cut([0, 1, 5, 7]) == ([(0, 1, 2, 3), (5, 3, 3, 1), (7, 4, 4, 0)], 4, 0)

// The first frame may be skipped too, and the frame that's held is the one that was shown.
expect cut([0, 0, 0, 2]) == ([(0, 3, 3, 1), (2, 4, 4, 0)], 1, 2)
expect cut([0, 1, 2, 2, 3]) == ([(0, 1, 2, 0), (2, 4, 5, 0)], 0, 1)

type Step = Int where 0 <= it <= 3

test "each place shows the last frame that isn't after it" (steps: List<Step>) {
  places = List.filled_by(steps.size + 1, n => i128(steps[..n].sum()))
  (cuts, held, skipped) = cut(places)
  var shown = List<Int>()
  for (place, first, last, hold) in cuts {
    expect place == shown.size
    for frame in first..=last { shown.push(frame) }
    shown.grow_by(Int(hold), last)
  }

  expect shown == List.filled_by(steps.sum() + 1, n => places.count(place => place <= n))
  expect skipped == steps.count(step => step == 0)
  expect held == shown.size - (places.size - skipped)
}
