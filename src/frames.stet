// Frames and the numbers that describe them. The limits are what keep the difference of two times
// within 64 bits, and every product within 128.

pub const max_time = 4_000_000_000_000_000_000
pub const max_frames = 500_000_000

// A timestamp, in ticks.
pub type Time = Int where -max_time <= it <= max_time

pub type TicksPerSecond = Int where 1 <= it <= 4_294_967_295

// How many frame periods a frame comes after the first of its stretch. Dropped frames leave empty
// slots, but never more than there are full ones.
pub type Slot = Int where 0 <= it <= 2 * max_frames

pub data Frame { slot: Slot, time: Time }

// Which way a time that was exactly between two ticks was rounded. With `either`, each may differ.
pub type Halves = up | either

// Whether an amount is within a limit that comes from rounding. Only a half that went down can take
// it all the way there.
pub spec fn Halves.is_within(self, amount: Int, limit: Int) -> Bool {
  if self == :either { amount <= limit } else { amount < limit }
}
