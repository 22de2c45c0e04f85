// Gathers the frames' places into runs. Frames are numbered from 1, and places from 0.
must not panic

// Frames `first` to `last` are shown at consecutive places from `place` on, and then the last is
// held for `held` places more.
pub data Cut { place: i128, first: Size, last: Size, held: i128 = 0 }

// The place after its last frame's.
pub fn Cut.hold_place(self) -> i128 { @place + (@last - @first + 1) }

// `open` is the run that ends with the latest frame, which the next one may yet hide.
pub type Cutter {
  pub readonly open: Cut = Cut { place: 0, first: 1, last: 1 },
  pub readonly held: i128 = 0,
  pub readonly skipped: Size = 0,
}

// Begins with the first frame, at the first place.
pub fn Cutter.new() -> Cutter { Cutter {} }

// Adds the next frame, and returns the cut that it ends, if any.
pub fn Cutter.add(edit self, place: i128) -> Cut? {
  run = @open
  gap = place - run.hold_place()
  if gap == 0 {
    @open.last += 1
    return none
  }

  @open = Cut { place, first: run.last + 1, last: run.last + 1 }
  if gap > 0 {
    @held += gap
    return Cut { ..run, held: gap }
  }

  // It shares the previous frame's place, and is shown there instead.
  @skipped += 1
  if run.first == run.last { none } else { Cut { ..run, last: run.last - 1 } }
}
