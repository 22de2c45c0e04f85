import random
import ./clips { film, recording, two_recordings }
import ./frames { max_time }
import ./plain

fn split(times: [Time], ticks_per_second: TicksPerSecond, halves: Halves) -> List<Stretch> {
  var stretches = List<Stretch>(), done = 0
  while done < times.size {
    stretch = first_stretch(times[done..], ticks_per_second, halves)
    done += stretch.frames.size
    stretches.push(stretch)
  }

  stretches
}

fn outline(times: [Time], ticks_per_second: TicksPerSecond = 1000, halves: Halves = :up) -> Text {
  split(times, ticks_per_second, halves)
    .map(each_one => {
      rate = each_one.timing.rate
      count = each_one.frames.size
      dropped = each_one.frames[count - 1].slot + 1 - count
      "{count} at {rate.frames}/{rate.seconds}{if dropped > 0 { " less {dropped}" } else { "" }}"
    })
    .join(", ")
}

expect outline(film(0, 18_000)) == "18000 at 24000/1001"
expect outline(film(54_321, 72_321)) == "18000 at 24000/1001"
expect outline(recording(30000, 1001, 90_000, 0, 20_000), 90_000) == "20000 at 30000/1001"

// A short clip is explained by something simpler.
expect outline(film(0, 10)) == "10 at 503/21"
expect outline(film(0, 10_000)) == "10000 at 16999/709"

// A change of rate, a jump back, and a frame on its own.
expect outline([0, 40, 80, 120, 153, 187, 220]) == "4 at 25/1, 3 at 30/1"
expect outline([0, 40, 80, 0, 40, 80]) == "3 at 25/1, 3 at 25/1"
expect outline([9, 8, 7]) == "1 at 1/1, 1 at 1/1, 1 at 1/1"

// Frames can come faster than ticks, but time can't stand still and then go back.
expect outline([0, 0, 1, 1, 2, 2, 3, 3], 10) == "8 at 18/1"
expect outline([5, 5, 5, 4], 10) == "3 at 21/1, 1 at 1/1"

// Drops don't end a stretch, even close together or at the end, and don't hide its rate.
expect outline(film(0, 900) + film(903, 9000) + film(9001, 18_000)) == "17996 at 24000/1001 less 4"
expect outline([0, 40, 80, 120, 200, 280, 360, 400]) == "8 at 25/1 less 3"
expect outline([0, 40, 80, 160]) == "4 at 25/1 less 1"

// A gap isn't drops if it's off the clock, or longer than the stretch, or the new pace.
expect outline([0, 40, 80, 170, 210]) == "3 at 25/1, 2 at 25/1"
expect outline([0, 40, 80, 240, 280]) == "5 at 25/1 less 3"
expect outline([0, 40, 80, 280, 320]) == "3 at 25/1, 2 at 25/1"
expect outline([0, 20, 40, 60, 100, 140, 180]) == "4 at 50/1, 3 at 25/1"

// Times that were always rounded down, or always up, keep one clock too.
test "film that was rounded down or up is one stretch" {
  extra = each(0, 23)
  times = List<Time>.filled_by(18_000, n => (n * 1001 + extra) / 24)
  expect outline(times) == "18000 at 24000/1001"
}

test "film whose halves went to the even tick is split, unless they may go either way" {
  times = List<Time>.filled_by(18_000, n => n.mul_div(1001, 24, :half_even) else never)
  expect split(times, 1000, :up).size == 375
  expect outline(times, halves: :either) == "18000 at 24000/1001"
}

test "so is film that was worked out in floating point" {
  fps = 24000.0 / 1001.0
  times = List<Time>.filled_by(18_000, n => (F64(n) / fps * 1000.0).round().to_int() else never)
  expect split(times, 1000, :up).size > 100
  expect outline(times, halves: :either) == "18000 at 24000/1001"
}

test "a steady clip is one stretch, whichever way each half went" (seed: u64) {
  var rng = random.new(seed), times = List<Time>()
  scale = 2 * rng.between(1, 13)
  period = rng.between(1, 100)
  start = rng.between(-1000, 1000)
  for n in 0..200 {
    exact = start + n * period
    goes_down = exact.floor_mod(scale) == scale / 2 and rng.below(2) == 0
    times.push((exact + scale / 2).floor_div(scale) - Int(goes_down))
  }

  frames = first_stretch(times, 1000, :either).frames
  expect frames.size == 200 and frames[199].slot == 199
}

// With `either`, a time can be one tick late, but no more, and still can't go backward.
expect outline([0, 40, 81, 120, 160], halves: :either) == "5 at 25/1"
expect outline([0, 40, 80, 120, 162], halves: :either) == "4 at 25/1, 1 at 1/1"
expect outline([5, 5, 4], halves: :either) == "2 at 1000/1, 1 at 1/1"
expect outline([5, 4], halves: :either) == "1 at 1/1, 1 at 1/1"

// A gap can be drops even when just one clock is left.
expect outline([0, 40, 81, 120, 201, 240, 320], halves: :either) == "7 at 25/1 less 2"

// A slower rate that fits with nothing dropped wins over a drop.
expect outline([0, 1, 2, 3, 5, 6, 7], 25) == "7 at 19/1"
expect outline([0, 67, 100, 167, 200, 267]) == "2 at 15/1, 2 at 15/1, 2 at 15/1"
expect outline([67, 100, 167, 200, 267]) == "5 at 30/1 less 2"

test "the old pace has to come back within 8 steps" {
  before = recording(50, 1, 1000, 0, 21)
  expect outline(before + recording(25, 1, 1000, 11, 19) + [740]) == "30 at 50/1 less 8"
  expect outline(before + recording(25, 1, 1000, 11, 20) + [780])
    == "21 at 50/1, 9 at 25/1, 1 at 1/1"
}

test "frames that are taken out of a recording are found exactly" (seed: u64) {
  var rng = random.new(seed), times = List<Time>(), slots = List<Int>()
  from = rng.below(1000)
  for slot, time in film(from, from + 500) {
    if slot >= 20 and slot % 6 > 1 and rng.below(3) == 0 { continue }
    times.push(time)
    slots.push(slot)
  }

  expect first_stretch(times, 1000, each(Halves.all)).frames.map(frame => Int(frame.slot)) == slots
}

test "a standard rate is always chosen or offered" (from: u16, count: u8) {
  rate = each(standard_rates)
  times = recording(rate.frames, Int(rate.seconds), 1000, from, Int(from) + count + 2)
  stretch = first_stretch(times, 1000, each(Halves.all))
  offered = stretch.standard_alternatives() + [stretch.timing]
  expect offered.count(timing => timing.rate == rate) == 1
}

test "the ends of the ranges" {
  expect outline([-max_time, max_time], 1) == "2 at 1/8000000000000000000"
  expect outline([-max_time, 0, max_time], 4_294_967_295) == "3 at 113698/105889514113285"
  expect outline([max_time, -max_time, -max_time], 4_294_967_295) == "1 at 1/1, 2 at 4294967296/1"
  expect outline([-max_time, max_time], 1, :either) == "2 at 1/7999999999999999999"
  expect outline([max_time, -max_time, -max_time], 4_294_967_295, :either)
    == "1 at 1/1, 2 at 4294967295/1"
}

// A few recordings end to end, with some of their frames lost or late.
fn damaged_clip(seed: u64, ticks_per_second: Int) -> List<Time> {
  var rng = random.new(seed), times = List<Time>()
  for _ in 0..rng.between(1, 4) {
    from = rng.below(50)
    shift = (times.last() else -100) + rng.between(-20, 20)
    whole = recording(rng.between(1, 60), rng.between(1, 7), ticks_per_second, from, from + 30)
    for time in whole {
      if rng.below(10) > 0 {
        times.push(shift + time - whole[0] + Int(rng.below(30) == 0))
      }
    }
  }

  times
}

test "stretches agree with the plain version" (seed: u64, coarse: Bool, halves: Halves) {
  ticks_per_second = if coarse { 30 } else { 1000 }
  times = damaged_clip(seed, ticks_per_second)
  var done = 0
  for stretch in split(times, ticks_per_second, halves) {
    frames = stretch.frames
    expect frames.map(frame => frame.time) == times[done..done + frames.size]
    done += frames.size

    timing = stretch.timing
    (count, seconds) = plain.simplest_rate(frames, ticks_per_second, halves)
    expect timing.rate == Rate { frames: count, seconds: u64(seconds) }
    for frame in frames {
      parts = timing.first_time * count + frame.slot * ticks_per_second * seconds
      expect (2 * parts + timing.shift + count).floor_div(2 * count) == frame.time
        or (halves == :either and 2 * parts + timing.shift == (2 * frame.time + 1) * count)
    }

    for at in 1..frames.size {
      for slot in frames[at - 1].slot + 1..frames[at].slot {
        expect plain.periods(frames[..at] + [Frame { slot, time: frames[at].time }], halves) is none
      }
    }

    if times.get(done) is some(time) {
      next = Frame { slot: frames[frames.size - 1].slot + 1, time }
      expect plain.periods(frames + [next], halves) is none
    }
  }
}

test "two recordings have the stretches that each has alone" (seed: u64, halves: Halves) {
  (first, second) = two_recordings(seed)
  expect split(first + second, 1000, halves)
    == split(first, 1000, halves) + split(second, 1000, halves)
}

fn preferring(times: [Time], frames: Int, seconds: u64) -> Timing {
  first_stretch(times, 1000, :up).timing_preferring(Rate { frames, seconds })
}

// Both 24 and 24000/1001 fit a few frames of film, and the stretch's own rate is 24.
expect preferring(film(0, 4), 24, 1).rate == Rate { frames: 24, seconds: 1 }
expect preferring(film(0, 4), 25, 1).rate == Rate { frames: 24000, seconds: 1001 }
expect preferring([0, 100, 200], 25, 1).rate == Rate { frames: 10, seconds: 1 }

// The offset is the report's, and a lone frame has none.
expect [preferring(film(1, 240), 25, 1)]
  == first_stretch(film(1, 240), 1000, :up).standard_alternatives()

expect preferring([7], 30000, 1001).shift == 0

fn snapped_rate(times: [Time], halves: Halves = :up) -> Text {
  rate = first_stretch(times, 1000, halves).snapped().timing.rate
  "{rate.frames}/{rate.seconds}"
}

expect snapped_rate(film(0, 48)) == "24000/1001"
expect snapped_rate([7]) == "1/1"

// 100 fps fits both of these, but their own rates are 99 and 98.
expect snapped_rate([0, 10, 20, 30, 40, 50]) == "100/1"
expect snapped_rate([0, 10, 20, 30, 40]) == "98/1"

// These are near 24 and 100, which don't fit.
expect snapped_rate(recording(241, 10, 1000, 0, 240)) == "241/10"
expect snapped_rate(recording(99, 1, 1000, 0, 100)) == "99/1"

// 25 fps only fits this if halves went either way.
expect snapped_rate([0, 40, 81, 121, 161, 201]) == "124/5"
expect snapped_rate([0, 40, 81, 121, 161, 201], :either) == "25/1"

test "two seconds at a standard rate snap to it, with the offset that was offered" (from: u16) {
  rate = each(standard_rates)
  count = 2 * rate.frames / Int(rate.seconds)
  times = recording(rate.frames, Int(rate.seconds), 1000, from, from + count)
  own = first_stretch(times, 1000, :up)
  snapped = own.snapped()
  expect snapped.timing.rate == rate
  expect (own.standard_alternatives() + [own.timing]).has(snapped.timing)
  expect snapped.frames == own.frames and snapped.rates == own.rates
}
