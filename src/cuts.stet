// Gathers the frames' places into runs. Frames are numbered from 1, and places from 0.
must not panic

import ./frames { max_frames }
import ./placer { Place }

// Frames `first` to `last` are shown at consecutive places from `place` on, and then the last is
// held for `held` places more.
pub data Cut { place: Place, first: Size, last: Size, held: Place = 0 } where 1 <= first <= last

// The place after its last frame's.
pub fn Cut.hold_place(self) -> i128 { @place + (@last - @first + 1) }

pub spec fn Cut.played(self) -> Int { @last - @first + 1 }
pub spec fn Cut.end(self) -> Int { @place + @played() + @held }

// Whether it plays each of its frames at that frame's place, and lasts until the next frame's. So
// no later frame shares a place with one of them.
spec fn Cut.matches(self, places: [Place]) -> Bool {
  @last <= places.size
    and (every at in @first - 1..@last { places[at] == @place + at - (@first - 1) })
    and if @last < places.size { places[@last] == @end() } else { @held == 0 }
}

// Whether it begins where the other ends, with later frames, and couldn't have been part of it.
spec fn Cut.follows(self, previous: Cut) -> Bool {
  @place == previous.end() and @first > previous.last + if previous.held == 0 { 1 } else { 0 }
}

// Whether the cuts cover every place once, in order, from the first to the last frame's.
pub spec fn are_cuts_of(cuts: [Cut], places: [Place]) -> Bool {
  cuts.size > 0
    and cuts[0].place == 0
    and cuts[cuts.size - 1].last == places.size
    and (every cut in cuts { cut.matches(places) })
    and every at in 1..cuts.size { cuts[at].follows(cuts[at - 1]) }
}

// `open` is the run that ends with the latest frame, which the next one may yet hide.
pub type Cutter {
  pub readonly open: Cut = Cut { place: 0, first: 1, last: 1 },
  pub readonly held: i128 = 0,
  pub readonly skipped: Size = 0,
  pub readonly places: ProofOnly<List<Place>> = proof_only([0]),
  pub readonly ended: ProofOnly<List<Cut>> = proof_only([]),
}
  claim are_cuts_of(@ended + [@open], @places)
  claim @held == @ended.sum(cut => cut.held) and 0 <= @held <= @open.place
  claim @skipped == @open.first - 1 - @ended.sum(cut => cut.played()) and @skipped < @open.first

// Begins with the first frame, at the first place.
pub fn Cutter.new() -> Cutter {
  claim result.places == [0]
    and result.ended == []
    and result.open == Cut { place: 0, first: 1, last: 1 }

  Cutter {}
}

// Adds the next frame, and returns the cut that it ends, if any.
pub fn Cutter.add(edit self, place: Place) -> Cut? {
  proved require @places.size < max_frames, place >= @places[@places.size - 1]
  claim @places == old @places + [place]
  claim @ended == if result is some(cut) { old @ended + [cut] } else { old @ended }
  claim if place == (old @open).end() { result is none and @open.first == old @open.first }

  @places = proof_only(@places + [place])
  run = @open
  gap = place - run.hold_place()
  if gap == 0 {
    @open.last += 1
    return none
  }

  @open = Cut { place, first: run.last + 1, last: run.last + 1 }
  if gap > 0 {
    @held += gap
    cut = Cut { ..run, held: gap }
    @ended = proof_only(@ended + [cut])
    return cut
  }

  // It shares the previous frame's place, and is shown there instead.
  @skipped += 1
  if run.first == run.last { return none }
  cut = Cut { ..run, last: run.last - 1 }
  @ended = proof_only(@ended + [cut])
  cut
}
