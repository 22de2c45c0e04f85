import random
import ./clips { film, in_a_row }
import ./plain

fn expect_plain_rates(corridor: Corridor) {
  periods = plain.periods(corridor.frames, corridor.halves)
    else panic("no clock fits the corridor's frames")
  rates = corridor.rates(1)
  expect rates.is_closed == (corridor.halves == :either)
  expect rates.low.numerator * periods.longest.0 == rates.low.denominator * periods.longest.1
  match rates.high {
    some(high) =>
      expect high.numerator * periods.shortest.0 == high.denominator * periods.shortest.1
    none => expect periods.shortest.0 == 0
  }
}

// Checks the corridor's answer about a frame against the plain one.
fn checked_admits(corridor: Corridor, frame: Frame) -> Bool {
  answer = corridor.admits(frame)
  expect answer == (plain.periods(corridor.frames + [frame], corridor.halves) is not none)
  answer
}

fn explore(corridor: Corridor, size: Int) {
  expect_plain_rates(corridor)
  if corridor.frames.size == size { return }
  last = corridor.last()
  for slots in 1..=2 {
    for ticks in -1..=8 {
      frame = Frame { slot: last.slot + slots, time: last.time + ticks }
      if checked_admits(corridor, frame) {
        var longer = copy corridor
        longer.add(frame)
        explore(longer, size)
      }
    }
  }
}

test "every short run of small steps agrees with the plain version" {
  explore(
    Corridor(Frame { slot: 0, time: 0 }, Frame { slot: 1, time: each(0..=3) }, each(Halves.all)),
    7,
  )
}

test "long walks, with small and huge numbers, agree with the plain version" (
  seed: u64,
  halves: Halves,
) {
  var rng = random.new(seed)
  period = rng.below(1 << rng.between(1, 51))
  first = Frame { slot: 0, time: rng.between(-max_time, 0) }
  var corridor = Corridor(first, Frame { slot: 1, time: first.time + period }, halves)
  for _ in 0..100 {
    last = corridor.last()
    slot = last.slot + if rng.below(4) == 0 { rng.between(1, 20) } else { 1 }
    expected = first.time + Int(i128(last.time - first.time) * slot / last.slot)
    frame = Frame { slot, time: expected + rng.between(-1, 2) }
    if checked_admits(corridor, frame) {
      corridor.add(frame)
      expect_plain_rates(corridor)
    }
  }
}

test "a frame is placed in the first slot that the plain version allows" {
  frames = in_a_row([0, each(0..4), each(3..7)])
  var corridor = Corridor(frames[0], frames[1], each(Halves.all))
  if corridor.admits(frames[2]) { corridor.add(frames[2]) }
  for time in -1..40 {
    later = List.filled_by(9 - corridor.last().slot, i => Frame { slot: 9 - i, time }).reversed()
    expect corridor.place(time, 9)
      == later
        .filter(frame => plain.periods(corridor.frames + [frame], corridor.halves) is not none)
        .first()
  }
}

test "the hulls stay small" {
  frames = in_a_row(film(0, 20_000))
  var corridor = Corridor(frames[0], frames[1], each(Halves.all))
  for frame in frames[2..] {
    expect corridor.admits(frame)
    corridor.add(frame)
    expect corridor.upper.hull.size + corridor.lower.hull.size <= 12
  }
}
