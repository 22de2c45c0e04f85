// Shows that a stretch owes nothing to the recordings that come after it.
part of stretches

// Nothing from a backward timestamp onward changes a stretch before it: not its end, its drops, or
// the rate and offset that its new times come from.
pub proof fn next_recording_changes_nothing(
  times: [Time],
  end: Size,
  ticks_per_second: TicksPerSecond,
  halves: Halves,
) {
  require 0 < end < times.size <= max_frames, times[end] < times[end - 1]

  spec joined = first_stretch(times, ticks_per_second, halves)
  spec alone = first_stretch(times[..end], ticks_per_second, halves)
  claim joined.frames == alone.frames and joined.timing == alone.timing
}
