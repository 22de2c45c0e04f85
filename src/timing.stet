// A rate and an offset, which together say exactly when each frame of a stretch was taken.
must not panic

import ./fraction { Fraction, Ratio }
import ./frames { Frame, Halves, Slot, TicksPerSecond, Time }
import ./steady { SteadyClock, fits, fitting_is_keeping_period, rounds_to }

// So many frames in so many seconds, in lowest terms. The limits follow from those on frames.
pub data Rate { frames: RateFrames, seconds: u64 } where seconds > 0
type RateFrames = Int where 1 <= it <= max_rate_frames
const max_rate_frames = 9_000_000_000_000_000_000

pub spec fn is_rate_sized(ratio: Ratio) -> Bool {
  ratio.numerator <= max_rate_frames and ratio.denominator <= u64.max_value()
}

pub fn Rate.of(fraction: Fraction) -> Rate {
  proved require fraction.numerator > 0, is_rate_sized(fraction.ratio())

  Rate { frames: Int(fraction.numerator), seconds: u64(fraction.denominator) }
}

pub fn Rate.fraction(self) -> Fraction { Fraction(@frames, @seconds) }

pub spec fn Rate.ratio(self) -> Ratio { Ratio { numerator: @frames, denominator: @seconds } }

// The frame in slot n is at exactly
//
//     first_time + (shift / 2 + n * ticks_per_second * rate.seconds) / rate.frames
//
// ticks. To stay with whole numbers, this file counts in parts, of which a tick has `rate.frames`.
// `shift` is in half parts, so that it can be exactly half a tick at any rate.
pub data Timing { ticks_per_second: TicksPerSecond, rate: Rate, first_time: Time, shift: Shift }
type Shift = Int where -max_rate_frames <= it <= max_rate_frames

pub spec fn Timing.clock(self) -> SteadyClock {
  SteadyClock {
    start: 2 * @first_time * @rate.frames + @shift,
    period: 2 * @ticks_per_second * @rate.seconds,
    scale: 2 * @rate.frames,
  }
}

// How many parts a frame's timestamp is later than its exact time would be with no shift.
fn Timing.drift(self, frame: Frame) -> i128 {
  stamped = i128(frame.time - @first_time) * @rate.frames
  stamped - i128(frame.slot * @ticks_per_second) * @rate.seconds
}

// Whether a frame's exact time is half a tick after its timestamp.
pub fn Timing.is_rounded_down(self, frame: Frame) -> Bool {
  proved require @clock().stamps(frame.slot, frame.time, :either)
  claim result == @clock().is_half_after(frame.slot, frame.time)

  // That tells what the timestamp was: a tick less than halves going up would give, or else the
  // same.
  claim @clock().stamps(frame.slot, frame.time + if result { 1 } else { 0 }, :up)

  @shift - 2 * @drift(frame) == @rate.frames
}

// Finds an offset with which the rate gives back every frame's timestamp, if there is one.
pub fn fit(
  frames: [Frame],
  ticks_per_second: TicksPerSecond,
  rate: Rate,
  halves: Halves,
) -> Timing? {
  require frames.size > 0, frames[0].slot == 0
  claim if result is some(timing) {
    timing.rate == rate
      and timing.ticks_per_second == ticks_per_second
      and timing.clock().explains(frames, halves)
  }

  claim if fits(frames, rate.ratio(), ticks_per_second, halves) { result is not none } by {
    fitting_is_keeping_period(frames, rate.ratio(), ticks_per_second, halves)
  }

  unshifted = Timing { ticks_per_second, rate, first_time: frames[0].time, shift: 0 }
  var least = i128(0), most = i128(0)
  spec var earliest = frames[0]
  spec var latest = frames[0]
  for at, frame in frames {
    invariant every i in 0..at { least <= unshifted.drift(frames[i]) <= most }
    invariant frames.has(earliest) and least == unshifted.drift(earliest)
    invariant frames.has(latest) and most == unshifted.drift(latest)

    drift = unshifted.drift(frame)
    spec earliest = if drift < least { frame } else { earliest }
    spec latest = if drift > most { frame } else { latest }
    least = min(least, drift)
    most = max(most, drift)
  }

  // Frames that are a whole tick apart leave one offset, which puts both on a half.
  tick = rate.frames
  if halves == :either and most == least + tick {
    return Timing { ..unshifted, shift: Int(least + most) }
  }

  // The drifts are all multiples of `grain`. A shift that's one too puts some frame of the clock
  // exactly on a tick, as it is in a clip that was cut from a recording that began at 0.
  grain = tick.gcd(ticks_per_second)

  // If the rate fits, the earliest and latest frames are now less than a tick apart.
  prove most - least
    == (latest.time - earliest.time) * tick
      - (latest.slot - earliest.slot) * rate.seconds * ticks_per_second
  proof gap_is_whole_grains(
    latest.time - earliest.time,
    tick,
    (latest.slot - earliest.slot) * rate.seconds,
    ticks_per_second,
    grain,
  )
  if most > least + tick - grain { return none }
  half = tick / grain / 2 * grain
  highest = least + if halves == :either { half } else { tick - grain - half }
  shift = max(most - half, min(0, highest))
  Timing { ..unshifted, shift: Int(2 * shift) }
}

// A slot's exact time on a clock with other ticks, plus a half, rounded down.
pub spec fn Timing.new_time(self, slot: Int, new_ticks_per_second: Int) -> Int {
  exact = (@clock().start + slot * @clock().period) * new_ticks_per_second
  scale = @clock().scale * @ticks_per_second
  (2 * exact + scale).floor_div(2 * scale)
}

// Returns a frame's exact time on a clock with other ticks, rounded to the nearest, with halves
// going up. The frame has to be one that this timing gives back.
pub fn Timing.retime(self, frame: Frame, new_ticks_per_second: TicksPerSecond) -> i128 {
  proved require @clock().stamps(frame.slot, frame.time, :either)
  claim rounds_to(
    (@clock().start + frame.slot * @clock().period) * new_ticks_per_second,
    @clock().scale * @ticks_per_second,
    result,
  )

  claim result == @new_time(frame.slot, new_ticks_per_second)

  // The exact time in parts is too large to scale, so the timestamp and its error are scaled apart.
  // Rounding the error down first can't change the answer, as all that's added to it is whole.
  early = i128(@shift) * new_ticks_per_second - @drift(frame) * (2 * new_ticks_per_second)
  correction = early.floor_div(@rate.frames)
  scaled = i128(frame.time) * (2 * new_ticks_per_second) + correction

  spec exact = (@clock().start + frame.slot * @clock().period) * new_ticks_per_second

  // So `scaled` is twice the exact time in new ticks, times `ticks_per_second`, rounded down.
  prove scaled * @rate.frames <= exact < (scaled + 1) * @rate.frames
  proof rounding_down_first(exact, 2 * @rate.frames, @ticks_per_second, scaled)
  (scaled + @ticks_per_second).floor_div(2 * @ticks_per_second)
}

// Returns how long after `since` a frame's exact time is, in `scale`ths of a tick, rounded down and
// then rounded up. The frame has to be one that this timing gives back.
pub fn Timing.elapsed(self, frame: Frame, since: Time, scale: u32) -> (i128, i128) {
  proved require @clock().stamps(frame.slot, frame.time, :either)
  spec tick_size = @clock().scale
  spec exact = (@clock().start + frame.slot * @clock().period - since * tick_size) * scale
  claim result.0 * tick_size <= exact < (result.0 + 1) * tick_size
  claim (result.1 - 1) * tick_size < exact <= result.1 * tick_size

  // It's within half a tick of the timestamp.
  claim (2 * (frame.time - since) - 1) * scale - 1 <= 2 * result.0 <= 2 * result.1
  claim 2 * result.1 <= (2 * (frame.time - since) + 1) * scale + 1

  // As in `retime`, the timestamp and its error are scaled apart.
  prove -@rate.frames <= @shift - 2 * @drift(frame) <= @rate.frames
  error = (@shift - 2 * @drift(frame)) * scale
  tick = 2 * i128(@rate.frames)
  correction = error.floor_div(tick)
  down = i128(frame.time - since) * scale + correction
  (down, if correction * tick == error { down } else { down + 1 })
}

// A difference of multiples of `grain` that's less than a tick is a whole grain less.
proof fn gap_is_whole_grains(ticks: Int, tick: Int, seconds: Int, second: Int, grain: Int) {
  require grain > 0, tick % grain == 0, second % grain == 0

  spec gap = ticks * tick - seconds * second
  claim if gap < tick { gap <= tick - grain }

  prove tick - gap == grain * ((1 - ticks) * (tick / grain) + seconds * (second / grain))
}

// Rounding down to halves, and then to the nearest, is the same as rounding once.
proof fn rounding_down_first(exact: Int, parts: Int, second: Int, scaled: Int) {
  require parts > 0, second > 0, scaled * parts <= 2 * exact < (scaled + 1) * parts

  spec rounded = (scaled + second).floor_div(2 * second)
  claim rounds_to(exact, parts * second, rounded)
  claim rounded == (2 * exact + parts * second).floor_div(2 * parts * second)
}
