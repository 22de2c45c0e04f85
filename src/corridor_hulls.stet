// Why the two hulls lose nothing: each limit is as tight as any pair of frames would make it.
part of corridor

// A line through a frame, with time counted upward or downward as `side` counts it.
spec data Line { side: Side, through: Frame, rise: Int, run: Int }

// How far a frame is above the line, where `run` is one tick.
spec fn Line.height(self, frame: Frame) -> Int {
  @side.rise(@through, frame) * @run - (frame.slot - @through.slot) * @rise
}

spec fn Line.gain(self, from: Frame, to: Frame) -> Int { @height(to) - @height(from) }

spec fn Line.is_over(self, frames: [Frame]) -> Bool {
  @run > 0 and every frame in frames { @height(frame) <= 0 }
}

spec fn Line.is_flatter(self, other: Line) -> Bool { @rise * other.run < other.rise * @run }

spec fn Side.edge(self, from: Frame, to: Frame) -> Line {
  Line { side: self, through: from, rise: @rise(from, to), run: to.slot - from.slot }
}

spec fn Side.steepest_line(self, from: Frame, to: Frame) -> Line {
  Line { side: self, through: from, rise: @rise(from, to) + 1, run: to.slot - from.slot }
}

spec fn Limit.line(self) -> Line { @side.steepest_line(@from, @to) }

// The same limit as the other side sees it, which is the flattest line that's left for that side.
spec fn Limit.floor(self) -> Line {
  Line {
    side: if @side == :upper { :lower } else { :upper },
    through: @to,
    rise: -@line().rise,
    run: @line().run,
  }
}

// Whether the limit's line touches every frame's gate.
spec fn Limit.meets_gates(self, frames: [Frame]) -> Bool {
  @line().is_over(frames) and @floor().is_over(frames)
}

// Whether the corners are frames, in order, and no frame is above an edge between two of them.
spec fn Side.is_hull(self, corners: [Frame], frames: [Frame]) -> Bool {
  corners.size > 0
    and (every i in 0..corners.size { frames.has(corners[i]) })
    and every i in 1..corners.size { @edge(corners[i - 1], corners[i]).is_over(frames) }
}

// The hull goes from where this limit's line touches it to where the other one's does.
spec fn Limit.is_exact(self, other: Limit, frames: [Frame]) -> Bool {
  @side != other.side
    and @meets_gates(frames)
    and @side.is_hull(@hull.items(), frames)
    and @hull[0] == @from
    and @hull[@hull.size - 1] == other.to
    and @leaves_room(other, :either)
}

// Whether some period is within both limits.
spec fn Limit.leaves_room(self, other: Limit, halves: Halves) -> Bool {
  halves.is_within(other.floor().rise * @line().run, @line().rise * other.floor().run)
}

// Whether it goes through a corner, and isn't below the corners next to that.
spec fn Line.touches(self, corners: [Frame], at: Int) -> Bool {
  0 <= at < corners.size
    and @through == corners[at]
    and (at == 0 or @height(corners[at - 1]) <= 0)
    and (at == corners.size - 1 or @height(corners[at + 1]) <= 0)
}

// What `tighten` does when it lowers a limit: it drops the corners before the one that it touches.
spec fn Limit.is_tightened(self, was: Limit, frame: Frame) -> Bool {
  gone = was.hull.size - @hull.size
  @to == frame
    and @line().touches(was.hull.items(), gone)
    and @hull.items() == was.hull.items()[gone..]
}

// What `add_corner` does: it drops the corners after the one that the new edge touches.
spec fn Side.adds_corner(self, was: [Frame], now: [Frame], frame: Frame) -> Bool {
  kept = now.size - 1
  0 < kept <= was.size
    and now == was[..kept] + [frame]
    and @edge(was[kept - 1], frame).touches(was, kept - 1)
}

// A frame's gate is a tick high, and the two sides measure from its two ends.
proof fn mirror(limit: Limit, frame: Frame) {
  claim limit.line().height(frame) + limit.floor().height(frame) == -limit.line().run
}

// Going forward, frames gain less on a steeper line, and going back, on a flatter one.
proof fn gains_less(line: Line, other: Line, from: Frame, to: Frame, ticks: Int) {
  require line.side == other.side, line.run > 0, other.run > 0
  require line.gain(from, to) <= ticks * line.run
  require if from.slot < to.slot { not other.is_flatter(line) }
  require if to.slot < from.slot { not line.is_flatter(other) }
  claim other.gain(from, to) <= ticks * other.run

  rise = line.side.rise(from, to) - ticks
  if from.slot <= to.slot {
    ratios_in_order(rise, to.slot - from.slot, line.rise, line.run, other.rise, other.run)
  } else {
    ratios_in_order(other.rise, other.run, line.rise, line.run, -rise, from.slot - to.slot)
  }
}

// And the line that they gain more on is the flatter.
proof fn flatter_by_gain(flat: Line, steep: Line, from: Frame, to: Frame, ticks: Int) {
  require flat.side == steep.side, flat.run > 0, steep.run > 0, from.slot < to.slot
  require flat.gain(from, to) >= ticks * flat.run, steep.gain(from, to) <= ticks * steep.run
  claim not steep.is_flatter(flat)

  rise = flat.side.rise(from, to) - ticks
  ratios_in_order(flat.rise, flat.run, rise, to.slot - from.slot, steep.rise, steep.run)
}

// If a/b <= c/d <= e/f, then a/b <= e/f.
proof fn ratios_in_order(a: Int, b: Int, c: Int, d: Int, e: Int, f: Int) {
  require b >= 0, d > 0, f > 0
  claim if a * d <= c * b and (b == 0 or c * f <= e * d) { a * f <= e * b }
}

// A line that touches a hull is over all the frames. At either end of the hull, it has to be within
// a line that's over them there.
proof fn tangent(line: Line, corners: [Frame], at: Int, first: Line, last: Line, frames: [Frame]) {
  spec side = line.side

  require side.is_hull(corners, frames), line.touches(corners, at), line.run > 0
  require first.side == side, first.through == corners[0], first.is_over(frames)
  require last.side == side, last.through == corners[corners.size - 1], last.is_over(frames)
  require if at == 0 { not first.is_flatter(line) }
  require if at == corners.size - 1 { not line.is_flatter(last) }

  claim line.is_over(frames)

  steep = if at == 0 { first } else { side.edge(corners[at - 1], corners[at]) }
  flat = if at == corners.size - 1 { last } else { side.edge(corners[at], corners[at + 1]) }
  prove steep.is_over(frames) and steep.height(line.through) == 0 and not steep.is_flatter(line)
  prove flat.is_over(frames) and flat.through == line.through and not line.is_flatter(flat)
  prove every frame in frames { line.height(frame) <= 0 } by {
    gains_less(
      if frame.slot < line.through.slot { steep } else { flat },
      line,
      line.through,
      frame,
      0,
    )
  }
}

// Past a corner, a line that's over the hull there is below all the edges before it.
proof fn below_earlier_edges(
  corners: [Frame],
  frames: [Frame],
  line: Line,
  last: Int,
  frame: Frame,
) {
  require line.side.is_hull(corners, frames), 0 <= last < corners.size
  require line.through == corners[last], line.is_over(frames)
  require frame.slot >= line.through.slot, line.height(frame) <= 0
  claim every i in 1..=last {
    line.side.edge(corners[i - 1], corners[i]).height(frame) <= 0
  } by {
    in_order(line.side, corners, frames, i - 1, last)
    below_earlier_line(line.side.edge(corners[i - 1], corners[i]), line, frame)
  }
}

proof fn below_earlier_line(earlier: Line, later: Line, frame: Frame) {
  require earlier.side == later.side, earlier.run > 0, later.run > 0
  require earlier.through.slot < later.through.slot <= frame.slot
  require earlier.height(later.through) <= 0, later.height(earlier.through) <= 0
  require later.height(frame) <= 0
  claim earlier.height(frame) <= 0

  flatter_by_gain(later, earlier, earlier.through, later.through, 0)
  gains_less(later, earlier, later.through, frame, 0)
}

proof fn in_order(side: Side, corners: [Frame], frames: [Frame], i: Int, j: Int) {
  require side.is_hull(corners, frames), 0 <= i < j < corners.size
  claim corners[i].slot < corners[j].slot

  if i + 1 < j { in_order(side, corners, frames, i, j - 1) }
}

// The new line is a tangent to the hull, and it's between the two old limits.
proof fn tightening_meets_gates(
  was: Limit,
  now: Limit,
  other: Limit,
  frames: [Frame],
  frame: Frame,
) {
  require was.is_exact(other, frames), other.meets_gates(frames)
  require every earlier in frames { earlier.slot < frame.slot }
  require now.side == was.side, now.is_tightened(was, frame)
  require was.floor().height(frame) > 0, other.line().height(frame) <= 0
  claim now.meets_gates(frames + [frame])
  claim now.side.is_hull(now.hull.items(), frames)

  line = now.line()
  gone = was.hull.size - now.hull.size
  prove now.from == was.hull[gone] and frames.has(now.from)
  mirror(was, frame)
  prove line.height(now.from) == 0 and line.height(frame) == -line.run
  flatter_by_gain(other.floor(), line, now.from, frame, -1)
  tangent(line, was.hull.items(), gone, was.line(), other.floor(), frames)
  flatter_by_gain(line, was.line(), was.from, frame, -1)

  // It passes over no gate's top: before its corner it's below the other limit, and after that,
  // below the old one.
  prove every earlier in frames { now.floor().height(earlier) <= 0 } by {
    gains_less(
      if earlier.slot < now.from.slot { other.floor() } else { was.line() },
      line,
      earlier,
      now.from,
      1,
    )
  }
}

// The new edge is a tangent to the old hull, between its two lines.
proof fn corner_keeps_hull(
  was: [Frame],
  now: [Frame],
  line: Line,
  floor: Line,
  frames: [Frame],
  frame: Frame,
) {
  spec side = line.side

  require floor.side == side, side.is_hull(was, frames)
  require every earlier in frames { earlier.slot < frame.slot }
  require line.through == was[0], line.is_over(frames), line.height(frame) <= 0
  require floor.through == was[was.size - 1], floor.is_over(frames)
  require if floor.height(frame) > 0 { side.adds_corner(was, now, frame) } else { now == was }

  claim side.is_hull(now, frames + [frame])

  if floor.height(frame) > 0 {
    kept = now.size - 1
    corner = was[kept - 1]
    edge = side.edge(corner, frame)
    tangent(edge, was, kept - 1, line, floor, frames)
    below_earlier_edges(was, frames, edge, kept - 1, frame)
  } else {
    below_earlier_edges(was, frames, floor, was.size - 1, frame)
  }
}

// A limit that has just been lowered to a frame still leaves room above the other one.
proof fn stays_open(tight: Limit, other: Limit, frames: [Frame], halves: Halves) {
  require tight.side != other.side, other.meets_gates(frames), frames.has(tight.from)
  require halves.is_within(other.line().height(tight.to), 0)
  claim tight.leaves_room(other, halves) and other.leaves_room(tight, halves)

  prove other.floor().height(tight.from) <= 0
}

// Whether `was` became `tight` by `tighten`, and then `now` by `add_corner`, where those applied.
spec fn took_frame(was: Limit, tight: Limit, now: Limit, other: Limit, frame: Frame) -> Bool {
  tight.side == was.side
    and now.side == was.side
    and now.from == tight.from
    and now.to == tight.to
    and was.line().height(frame) <= 0
    and (if was.floor().height(frame) > 0 {
      tight.is_tightened(was, frame)
    } else {
      identical(tight, was)
    })
    and if other.floor().height(frame) > 0 {
      was.side.adds_corner(tight.hull.items(), now.hull.items(), frame)
    } else {
      identical(now, tight)
    }
}

proof fn one_side_is_exact(
  was: Limit,
  tight: Limit,
  now: Limit,
  other: Limit,
  frames: [Frame],
  frame: Frame,
) {
  require was.is_exact(other, frames), other.meets_gates(frames)
  require every earlier in frames { earlier.slot < frame.slot }
  require took_frame(was, tight, now, other, frame), other.line().height(frame) <= 0
  claim now.meets_gates(frames + [frame])
  claim now.line().height(frame) < 0 or now.line() == was.line()
  claim now.side.is_hull(now.hull.items(), frames + [frame])
  claim now.hull[0] == now.from
  claim now.hull[now.hull.size - 1]
    == if other.floor().height(frame) > 0 { frame } else { other.to }
  claim now.to == if was.floor().height(frame) > 0 { frame } else { was.to }

  if was.floor().height(frame) > 0 { tightening_meets_gates(was, tight, other, frames, frame) }
  corner_keeps_hull(
    tight.hull.items(),
    now.hull.items(),
    tight.line(),
    other.floor(),
    frames,
    frame,
  )
}

proof fn adding_is_exact(
  upper_was: Limit,
  lower_was: Limit,
  upper_tight: Limit,
  lower_tight: Limit,
  upper: Limit,
  lower: Limit,
  frames: [Frame],
  frame: Frame,
  halves: Halves,
) {
  require upper_was.is_exact(lower_was, frames), lower_was.is_exact(upper_was, frames)
  require upper_was.leaves_room(lower_was, halves)
  require halves.is_within(upper_was.line().height(frame), 0)
  require halves.is_within(lower_was.line().height(frame), 0)
  require every earlier in frames { earlier.slot < frame.slot }
  require took_frame(upper_was, upper_tight, upper, lower_was, frame)
  require took_frame(lower_was, lower_tight, lower, upper_was, frame)
  claim upper.is_exact(lower, frames + [frame]) and lower.is_exact(upper, frames + [frame])
  claim upper.leaves_room(lower, halves)

  one_side_is_exact(upper_was, upper_tight, upper, lower_was, frames, frame)
  one_side_is_exact(lower_was, lower_tight, lower, upper_was, frames, frame)
  if upper_was.floor().height(frame) > 0 { stays_open(upper, lower, frames + [frame], halves) }
  if lower_was.floor().height(frame) > 0 { stays_open(lower, upper, frames + [frame], halves) }
}

// A period that's between the limits suits every pair of frames.
proof fn between_limits(corridor: Corridor, period: Int, scale: Int) {
  spec longest = corridor.upper.line()
  spec shortest = corridor.lower.floor()
  spec halves = corridor.halves

  require scale > 0
  require halves.is_within(shortest.rise * scale, period * shortest.run)
  require halves.is_within(period * longest.run, longest.rise * scale)

  claim keeps_period(corridor.frames, period, scale, halves)

  prove every from in corridor.frames {
    every to in corridor.frames {
      halves.is_within(lateness(to, period, scale) - lateness(from, period, scale), scale)
    }
  } by {
    if to.slot < from.slot {
      // Each limit's line meets both frames' gates, and this period is within it.
      mirror(corridor.upper, from)
      pair_is_within(longest, from, to, period, scale, halves)
    } else if from.slot < to.slot {
      // The same goes for the other side.
      mirror(corridor.lower, from)
      pair_is_within(shortest, from, to, period, scale, halves)
    }
  }
}

proof fn pair_is_within(
  line: Line,
  from: Frame,
  to: Frame,
  period: Int,
  scale: Int,
  halves: Halves,
) {
  require line.side == :upper, line.run > 0, scale > 0, line.gain(from, to) <= line.run
  require from.slot != to.slot
  require if from.slot < to.slot { halves.is_within(line.rise * scale, period * line.run) }
  require if to.slot < from.slot { halves.is_within(period * line.run, line.rise * scale) }
  claim halves.is_within(lateness(to, period, scale) - lateness(from, period, scale), scale)

  slots = to.slot - from.slot
  ticks = to.time - from.time - 1
  prove ticks * line.run <= slots * line.rise
}
