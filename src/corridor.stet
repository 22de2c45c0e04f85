// Narrows the set of steady clocks that could have stamped some frames, one frame at a time.
//
// Plot time against slot. A steady clock is a straight line, which has to pass through a gate one
// tick high at each frame. Any two frames limit its slope, the period, and it's enough to keep the
// pair that limits it most from each side. A new frame can only make such a pair with a corner of
// the convex hull of the earlier ones, and each corner is added and removed once. So a frame takes
// constant time on average (O'Rourke, "An on-line algorithm for fitting straight lines between data
// ranges", 1981).
//
// A line may touch the bottom of a gate. It may only touch the top if halves go either way, and
// then the limits themselves fit, and can close in on a single line.
must not panic

part corridor_hulls, corridor_lemmas

import ./fraction { Fraction, Range, Ratio }
import ./frames { Frame, Halves, Slot, TicksPerSecond, Time, max_frames, max_time }
import ./timing { is_rate_sized }
import ./steady { SteadyClock, fits, fitting_is_keeping_period, keeps_period, lateness }

// Ticks for each slot.
data Slope { rise: Rise, run: Run }
type Rise = Int where -2 * max_time - 1 <= it <= 2 * max_time + 1
type Run = Int where 0 < it <= 2 * max_frames

fn Slope.is_below(self, other: Slope) -> Bool { i128(@rise) * other.run < i128(other.rise) * @run }

// The lower limit on the period is the upper limit upside down, so one piece of code keeps both.
type Side = upper | lower

fn Side.rise(self, from: Frame, to: Frame) -> Int {
  match self {
    :upper => to.time - from.time
    :lower => from.time - to.time
  }
}

fn Side.slope(self, from: Frame, to: Frame) -> Slope {
  proved require from.slot < to.slot

  Slope { rise: @rise(from, to), run: to.slot - from.slot }
}

// The slope from the bottom of one frame's gate to the top of a later one's. No clock is steeper.
fn Side.steepest(self, from: Frame, to: Frame) -> Slope {
  proved require from.slot < to.slot

  Slope { rise: @rise(from, to) + 1, run: to.slot - from.slot }
}

// The pair of frames that limits the period most from one side. `hull` has the frames at which a
// tighter pair could start, in order.
type Limit { side: Side, from: Frame, to: Frame, hull: Deque<Frame> }

fn Limit.slope(self) -> Slope {
  proved require @from.slot < @to.slot

  @side.steepest(@from, @to)
}

spec fn Limit.is_drawn_from(self, frames: [Frame]) -> Bool {
  frames.has(@from)
    and frames.has(@to)
    and @from.slot < @to.slot
    and every i in 0..@hull.size { frames.has(@hull[i]) }
}

// Whether the hull has corners, in order, and the frame comes after them all.
spec fn Limit.is_before(self, frame: Frame) -> Bool {
  @hull.size > 0
    and (every i in 1..@hull.size { @hull[i - 1].slot < @hull[i].slot })
    and every i in 0..@hull.size { @hull[i].slot < frame.slot }
}

// Whether even the steepest line passes below a later frame's gate.
fn Limit.excludes(self, frame: Frame, halves: Halves) -> Bool {
  proved require @from.slot < @to.slot < frame.slot

  needed = Slope { rise: @side.rise(@to, frame) - 1, run: frame.slot - @to.slot }
  if needed.is_below(@slope()) { return false }

  // It may just touch the gate, which is enough if halves go either way.
  halves == :up or @slope().is_below(needed)
}

// Lowers the limit if its line passes above a later frame's gate, and returns whether it did.
fn Limit.tighten(edit self, frame: Frame) -> Bool {
  proved require @from.slot < @to.slot < frame.slot, @is_before(frame)
  claim @side == old @side
  claim every frames: [Frame] {
    if (old self).is_drawn_from(frames) and frames.all(other => other.slot < frame.slot) {
      @is_drawn_from(frames + [frame])
    }
  }

  claim result == ((old self).floor().height(frame) > 0)
  claim if result { @is_tightened(old self, frame) } else { identical(self, old self) }

  if not @side.slope(@to, frame).is_below(@slope()) { return false }

  while @hull.size > 1 {
    invariant every i in 0..@hull.size {
      @hull[i] == (old @hull)[i + (old @hull).size - @hull.size]
    }

    invariant @hull.size <= (old @hull).size
    invariant if @hull.size < (old @hull).size {
      @hull.size > 0
        and @side.steepest_line(@hull[0], frame)
            .height((old @hull)[(old @hull).size - @hull.size - 1])
          <= 0
    }

    if @side.steepest(@hull[0], frame).is_below(@side.steepest(@hull[1], frame)) { break }
    @hull.pop_front()
  }

  @from = @hull[0]
  @to = frame
  true
}

fn Limit.add_corner(edit self, frame: Frame) {
  proved require @is_before(frame)
  claim @side == old @side
  claim every frames: [Frame] {
    if (old self).is_drawn_from(frames) and frames.has(frame) { @is_drawn_from(frames) }
  }

  claim @from == old @from and @to == old @to
  claim if (old @hull).size > 0 { @side.adds_corner((old @hull).items(), @hull.items(), frame) }

  while @hull.size > 1 {
    // The corners that are left are the first of those that were there.
    invariant @hull.size <= (old @hull).size
    invariant every i in 0..@hull.size { @hull[i] == (old @hull)[i] }
    invariant if @hull.size < (old @hull).size {
      @hull.size > 0
        and @side.edge(@hull[@hull.size - 1], frame).height((old @hull)[@hull.size]) <= 0
    }

    before = @hull[@hull.size - 2]
    corner = @hull[@hull.size - 1]
    if @side.slope(corner, frame).is_below(@side.slope(before, corner)) { break }
    @hull.pop_back()
  }

  @hull.push_back(frame)
}

// Two or more frames that some steady clock could have stamped.
pub type Corridor {
  pub readonly frames: List<Frame>,
  pub readonly halves: Halves,
  upper: Limit,
  lower: Limit,
}
  claim @frames.size >= 2
  claim every frame in @frames { frame.slot <= @frames[@frames.size - 1].slot }
  claim every earlier in @frames {
    every later in @frames {
      if earlier.slot <= later.slot { earlier.time <= later.time }
    }
  }
  // The limits come from real frames, which is why they rule out no clock that fits.
  claim @upper.side == :upper and @upper.is_drawn_from(@frames)
  claim @lower.side == :lower and @lower.is_drawn_from(@frames)
  // And no other pair of frames is tighter, which is why every rate between them fits.
  claim @upper.is_exact(@lower, @frames) and @lower.is_exact(@upper, @frames)
  // Some period is between them.
  claim @upper.leaves_room(@lower, @halves)

pub fn Corridor.new(from: Frame, to: Frame, halves: Halves) -> Corridor {
  require from.slot < to.slot, from.time <= to.time
  claim result.frames == [from, to] and result.halves == halves

  Corridor {
    frames: [from, to],
    halves,
    upper: Limit { side: :upper, from, to, hull: Deque.of([from, to]) },
    lower: Limit { side: :lower, from, to, hull: Deque.of([from, to]) },
  }
}

pub fn Corridor.last(self) -> Frame { @frames[@frames.size - 1] }

pub fn Corridor.into_frames(take self) -> List<Frame> { take @frames }

// Whether a steady clock could have stamped this frame too.
pub inline fn Corridor.admits(self, frame: Frame) -> Bool {
  require frame.slot > @last().slot
  claim if result {
    @halves.is_within(@upper.line().height(frame), 0)
      and @halves.is_within(@lower.line().height(frame), 0)
  }

  claim every clock: SteadyClock {
    if clock.explains(@frames, @halves) and clock.stamps(frame.slot, frame.time, @halves) { result }
  } by {
    never_excluded(clock, @upper, frame.slot, frame.time, @halves)
    never_excluded(clock, @lower, frame.slot, frame.time, @halves)
  }

  frame.time >= @last().time
    and not @upper.excludes(frame, @halves)
    and not @lower.excludes(frame, @halves)
}

// Returns the frame in the earliest slot that a steady clock allows, if that's no later than
// `latest`.
pub fn Corridor.place(self, time: Time, latest: Slot) -> Frame? {
  claim if result is some(frame) { frame.time == time and @last().slot < frame.slot <= latest }
  claim every clock: SteadyClock {
    every slot in @last().slot + 1..=latest {
      if clock.explains(@frames, @halves) and clock.stamps(slot, time, @halves) {
        result is some(frame) and frame.slot <= slot
      }
    }
  }

  // The slowest clock gets to the time in the fewest slots. If those are too many for the fastest
  // clock, then so are any more.
  longest = @upper.slope()
  needed = i128(time - @upper.to.time - 1) * longest.run
  too_few = match @halves {
    :up => needed.floor_div(longest.rise)
    :either => (needed - 1).floor_div(longest.rise)  // Just reaching the gate is enough.
  }

  earliest = max(@upper.to.slot + too_few, @last().slot) + 1

  // If a clock has a slot for this time, `earliest` is no later, and the lower limit allows it.
  prove every clock: SteadyClock {
    every slot in @last().slot + 1..=latest {
      if clock.explains(@frames, @halves) and clock.stamps(slot, time, @halves) {
        earliest <= slot
          and time >= @last().time
          and @halves.is_within(
            (@lower.to.time - time - 1) * (@lower.to.slot - @lower.from.slot),
            (@lower.from.time - @lower.to.time + 1) * (earliest - @lower.to.slot),
          )
      }
    }
  } by {
    never_excluded(clock, @upper, slot, time, @halves)
    fewer_slots_are_not_too_many(clock, @lower, slot, time, earliest, @halves)
  }

  if earliest > latest { return none }
  frame = Frame { slot: Int(earliest), time }
  if @admits(frame) { frame } else { none }
}

// Adds a frame that it admits.
pub fn Corridor.add(edit self, frame: Frame) {
  require frame.slot > @last().slot
  proved require @admits(frame)
  claim @frames == old @frames + [frame] and @halves == old @halves

  // An edge of a gate that cuts off no line now never will, so it's left out of the hull.
  top_cuts = @upper.tighten(frame)
  bottom_cuts = @lower.tighten(frame)
  spec upper = @upper
  spec lower = @lower
  if top_cuts { @lower.add_corner(frame) }
  if bottom_cuts { @upper.add_corner(frame) }
  proof adding_is_exact(
    old @upper,
    old @lower,
    upper,
    lower,
    @upper,
    @lower,
    @frames,
    frame,
    @halves,
  )
  @frames.push(frame)
}

// The rates that fit, in frames a second.
pub fn Corridor.rates(self, ticks_per_second: TicksPerSecond) -> Range {
  claim result.is_usable()
  claim is_rate_sized(result.mediant())
  claim every clock: SteadyClock, rate: Ratio {
    if clock.explains(@frames, @halves) and clock.has_rate(rate, ticks_per_second) {
      result.holds(rate)
    }
  } by {
    rate_is_within(clock, rate, ticks_per_second, @upper.from, @upper.to, @halves)
    rate_is_within(clock, rate, ticks_per_second, @lower.from, @lower.to, @halves)
  }

  claim every rate: Ratio {
    if result.holds(rate) { fits(@frames, rate, ticks_per_second, @halves) }
  } by {
    between_limits(self, ticks_per_second * rate.denominator, rate.numerator)
    fitting_is_keeping_period(@frames, rate, ticks_per_second, @halves)
  }

  longest = @upper.slope()
  shortest = @lower.slope()  // This is upside down.

  // The two limits never cross, and only meet if they fit, so the range isn't empty.
  prove @halves.is_within(-shortest.rise * longest.run, longest.rise * shortest.run)
  Range {
    low: Fraction(ticks_per_second * longest.run, longest.rise),
    high: if shortest.rise < 0 {
      Fraction(ticks_per_second * shortest.run, -shortest.rise)
    } else {
      none
    },
    is_closed: @halves == :either,
  }
}
