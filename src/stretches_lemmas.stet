// Shows that a stretch owes nothing to the recordings that come after it.
part of stretches

// Nothing from a backward timestamp onward changes a stretch before it: not its end, its drops, or
// the rate and offset that its new times come from.
pub proof fn next_recording_changes_nothing(
  times: [Time],
  end: Size,
  ticks_per_second: TicksPerSecond,
  halves: Halves,
) {
  require 0 < end < times.size <= max_frames, times[end] < times[end - 1]
  claim if first_stretch(times, ticks_per_second, halves) returns joined {
    if first_stretch(times[..end], ticks_per_second, halves) returns alone {
      joined.frames == alone.frames and joined.timing == alone.timing
    }
  }

  if first_stretch(times, ticks_per_second, halves) returns joined {
    if first_stretch(times[..end], ticks_per_second, halves) returns alone {
      has_same_frames(joined, alone, times, end, halves)
      prove joined.timing.clock().has_rate(joined.timing.rate.ratio(), ticks_per_second)
      prove alone.timing.clock().has_rate(alone.timing.rate.ratio(), ticks_per_second)
    }
  }
}

proof fn has_same_frames(
  joined: Stretch,
  alone: Stretch,
  times: [Time],
  end: Size,
  halves: Halves,
) {
  require 0 < end < times.size, times[end] < times[end - 1]
  require is_first_in(joined, times, halves), is_first_in(alone, times[..end], halves)
  claim joined.frames == alone.frames

  if joined.frames.size > end {
    never_goes_backward(joined.timing.clock(), joined.frames[end - 1], joined.frames[end], halves)
  }

  spec count = min(joined.frames.size, alone.frames.size)
  frames_agree(joined, alone, times, end, halves, count)
  if count < end {
    // Neither can stop before the other, since the same drops are likely in both.
    drops.next_recording_is_ignored(joined.frames[..count], times[count..], end - count)
    if count < alone.frames.size { goes_as_far(joined, times, alone, times[..end], halves) }
    if count < joined.frames.size { goes_as_far(alone, times[..end], joined, times, halves) }
  }
}

// What `first_stretch` claims of a stretch's frames.
spec fn is_first_in(stretch: Stretch, times: [Time], halves: Halves) -> Bool {
  frames = stretch.frames
  count = frames.size
  0 < count <= times.size
    and stretch.halves == halves
    and (every at in 0..count { frames[at].time == times[at] })
    and (every at in 1..count {
      frames[at - 1].slot < frames[at].slot
        and is_ruled_out(frames[..at], times[at], frames[at].slot - 1, halves)
        and (frames[at].slot == frames[at - 1].slot + 1
          or drops.is_likely(frames[..at], times[at..], frames[at].slot))
    })
    and every slot: Int {
      if count < times.size
          and (slot == frames[count - 1].slot + 1
            or drops.is_likely(frames, times[count..], slot)) {
        is_ruled_out(frames, times[count], slot, halves)
      }
    }
}

pub proof fn never_goes_backward(clock: SteadyClock, from: Frame, to: Frame, halves: Halves) {
  require clock.stamps(from.slot, from.time, halves), clock.stamps(to.slot, to.time, halves)
  require from.slot < to.slot
  claim from.time <= to.time
}

// Each frame takes the earliest slot that it can, so it has the same one in both.
proof fn frames_agree(
  joined: Stretch,
  alone: Stretch,
  times: [Time],
  end: Size,
  halves: Halves,
  count: Int,
) {
  require end <= times.size,
    is_first_in(joined, times, halves),
    is_first_in(alone, times[..end], halves)
  require 0 < count <= min(joined.frames.size, alone.frames.size)
  claim joined.frames[..count] == alone.frames[..count]

  if count > 1 {
    frames_agree(joined, alone, times, end, halves, count - 1)
    is_not_ruled_out(joined, count - 1, alone.frames[count - 1].slot - 1)
    is_not_ruled_out(alone, count - 1, joined.frames[count - 1].slot - 1)
  }
}

// A stretch can't end at a frame that another one includes, if they agree on what's likely there.
proof fn goes_as_far(
  short: Stretch,
  short_times: [Time],
  long: Stretch,
  long_times: [Time],
  halves: Halves,
) {
  spec count = short.frames.size

  require is_first_in(short, short_times, halves), is_first_in(long, long_times, halves)
  require count < long.frames.size, count < short_times.size
  require short.frames == long.frames[..count], short_times[count] == long_times[count]

  spec slot = long.frames[count].slot
  claim drops.is_likely(short.frames, long_times[count..], slot)
    and not drops.is_likely(short.frames, short_times[count..], slot)

  is_not_ruled_out(long, count, slot)
}

// A stretch's own clock includes each of its frames.
proof fn is_not_ruled_out(stretch: Stretch, at: Int, latest: Int) {
  require 0 < at < stretch.frames.size, stretch.frames[at - 1].slot < stretch.frames[at].slot
  claim if is_ruled_out(stretch.frames[..at], stretch.frames[at].time, latest, stretch.halves) {
    latest < stretch.frames[at].slot
  }
}
